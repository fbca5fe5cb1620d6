<!doctype html>
<html lang="en" class="dark">
<head>
  <meta charset="utf-8">
  <meta name="viewport" content="width=device-width, initial-scale=1">
  <meta name="description" content="A logic puzzle. Work out an office's flooring from the shocks that people got.">
  <link rel="icon" href="/icon.svg">
  <title>Sparks at the Doorknob</title>
  %SCRIPTS%
  %STYLES%
</head>
<body></body>
</html>
