import test_tabs { css, open_tab }
import ./playing { coach, lay, progress_in_lift, selected, solve_lobby, tile }

test "a hint points to a tile and then spells it out, which counts once" with test_tabs {
  tab = open_tab("/")
  tab.click(tile("B3"))
  expect coach(tab).starts_with("Raj's last spark was a 2")
  tab.click("Hint")
  expect coach(tab) == "Raj's list is enough to settle B3."
  tab.click("Tell me")
  tab.click(tile("B2"))
  tab.click("Hint")
  expect coach(tab) == "Raj's list rules out carpet and metal. So B3 is wood."
    and selected(tab) == "B3"
  tab.click("Wood")
  expect coach(tab).starts_with("Now pick a dashed tile")
  lay(tab, "B2", "Carpet")
  lay(tab, "C2", "Metal")
  expect tab.is_visible("It took 0 shocks and 1 hint.")
  tab.click("Play again")
  expect coach(tab).starts_with("Everyone keeps getting zapped!")
  tab.click("Floor 1: Lobby")
  expect progress_in_lift(tab)[0] == "Solved"
}

test "a broken list is reported, and a hint finds the tile that's to blame" with test_tabs {
  tab = open_tab("/")
  lay(tab, "B2", "Wood")
  expect coach(tab) == "Ouch! Mia's list can't be completed now. Change a tile on that route."
  tab.click("Metal")
  expect coach(tab).starts_with("Ouch! The lists of Mia and Otto can't be completed now.")
  lay(tab, "C2", "Metal")
  tab.click("Hint")
  expect coach(tab) == "The lists can't all be completed with B2 as it is. Lift it."
  expect selected(tab) == "B2"
}

test "doing what the hints say solves a floor, even where it takes two lists" with test_tabs {
  tab = open_tab("/?floor=7")
  var joint_hints = 0
  for _ in 0..20 {
    tab.click("Hint")
    takes_both = coach(tab).starts_with("It takes both")
    if takes_both {
      joint_hints += 1
      expect tab.texts(css(".statement h2")).all(name => coach(tab).contains(name))
    }

    tab.click("Tell me")
    expect coach(tab).contains(", and ") == takes_both
    said = Material.all.filter(
      material => coach(tab).ends_with("So {selected(tab)} is {material.name}.")
    )
    tab.click(said[0].label)
  }

  expect joint_hints > 0 and tab.is_visible("It took 0 shocks and 20 hints.")
}

test "a hint is forgotten on leaving the floor, and counts again" with test_tabs {
  tab = open_tab("/")
  tab.click("Hint")
  expect tab.count(css(".hinting")) == 1
  tab.click("Floor 1: Lobby")
  tab.click(css(".stop", showing: "Mail Room"))
  tab.back()
  expect tab.is_visible("Floor 1: Lobby") and tab.count(css(".hinting")) == 0
  tab.click("Hint")
  solve_lobby(tab)
  expect tab.is_visible("It took 0 shocks and 2 hints.")
}

test "the lobby's lesson gives way to a complaint, and other floors explain the level of help"
    with test_tabs {
  tab = open_tab("/")
  tab.click(tile("C2"))
  expect coach(tab)
    == "Mia felt two sparks, and the doorknob gives only the last. What released the first?"
  tab.click("Carpet")
  lay(tab, "B2", "Metal")
  expect coach(tab)
    == "Ouch! The lists of Mia, Otto and Raj can't be completed now. Check their routes."
  tab.visit("/?floor=2")
  tab.click("Expert")
  expect coach(tab)
    == "Pick a dashed tile, and lay the material that suits both of its routes. "
      + "Charts ignore the lists, so the fitting is up to you."
}
