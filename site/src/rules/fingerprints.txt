69afae18 11ebc8aa d2717425 1436694f 7a7d3fe5 bd34fc54 09cc3c0b 01f56e87 e891c9ea 56be9a18
acdf4cb1 1616b2cf 68a3101a 03cc2125 09ff7a10 b49c154b 3dc1cef0 d02f6eea 95dc0e79 e762b1db
f6217d41 640788f6 006912a2 bfc6c875 5c1d27a8 670f3a1c ef253b23 c98982f7 7f35d577 73e41c35
b35fe1e7 4f2d15ff fd5ec947 798ceb35 7e80cd37 ac75d95d 439c3ab7 24b54a35 67eb1f14 677db1bb
eabc4eeb fc4c8aa8 86020c21 b381b87e dfc53c6e fa4dd909 231feebf b195a54b a51d7075 006d927f
ad58918d 5392cb95 6b3185bb 3f137415 07997c4d ad49c098 bb32b654 d331ae2f 09c466d2 701ec32a
cb7e3c89 f23090a7 6730bf5b 27e384a5 d94e1c49 c8854d83 7ba2f862 7e2c063a fc034ad8 0658b34a
085e4ce2 26e9818b 7715e7cf 56398957 39ef97f8 d4af638f 4710a6fb bd5405ff fe9b8a69 d735da65
406e2635 937d92fd 50efb252 712f38a2 b86af1db b3d233d0 e6600acc feceb8b1 811b494d 561461fc
725ddaa5 b8b71493 41a82ba1 40b1d40e d5c4e62c a14e9327 554a629e 559cbb36 4cd3239a 2b81a19c
c6fb66e8 1e53e51d 4a28724b 17a31e48 60f84be8 60c38562 ced1fc99 d490b7c5 789d27c9 d1199148
c20b9542 88bc9d62 efc26012 88701a58 45bc77ae 7d2c998e f1da5920 ec43e06c 178a86c9 5295e716
f8a35856 06edf765 4bef32cb 7f3587d6 0953f089 568b64ae 10885ce7 d3edda8d 93b9d46f 99abdc60
647574d0 1c0b700f a8bb1f54 478da55c e3ae67cb 9c6838a8 d600cdf7 bb3be9df db3f5d8d b6da944d
65f5c66f e1cf6df7 36e23246 edd4ca04 0746c0c4 c2001dfb 9278d1d8 bc0b9f66 59e82499 1925d78e
fd2a1b21 4a12c7dc 9ded9b6c 58509a6e f725c291 cc72faf8 645637bd ac077096 e5d7095e 47cda103
155f3907 86d7e747 24d94b98 0e92eb09 c060c571 3e252d72 3667f77f fbfef042 1ff9450b 944bfbb2
09ed749b a5b30f40 af8181af 87fa2cd4 07c4d400 f2b0977c 932fc3a8 e608c44d c1e1b9d0 80fdb2f7
1bb5862d d09edf04 3ba4c501 91b54fcf 17ad73a0 8b89f4f8 baa45865 a0ce6f48 1d6fd4e8 9e38bce4
0bcdeef3 25e239c3 7e54c6f6 926b9674 2bc6816e 2b0c8de4 7f6d4e81 c14f1279 2fd8126b 0af9e99c
92d83e6e 17ab28d0 29467786 07f8cff9 ce26fc82 5794ec2c a9e4132b a87bed5e d6f45245 4b2a7981
a13f9b45 4d8c6218 f3018537 6264ece1 72f2ba01 b590f5b5 2f2c6875 6224fcb1 c307eb71 6049cb30
008ded68 e09d7202 c4052533 aec59c63 96d04523 30c30178 400b1131 c748e201 fdb581eb ca2b2e32
2f32c7e0 94ba0b81 fd450c7f 19dd2198 bc9f1527 b23f9391 8637d111 0524df4f f8e9ad4c 248e7373
b5bfcb5c eeed2f0b 1369a16e cc06eedc c2256dba 1ef13bb9 dc55d4bc 77ce9c41 a8f2c1c2 145dcd10
48c441be ca0bb9e3 913e6dff 679fbbaa 9714a655 3ef9e3ce 2e37e6a8 0277cbe8 6e9ae32f c0e4c1ae
ea67516d 8949d813 aa1bda3e 7087d941 2c4bab15 9cf85b6e 2afd6b45 9c2424bc 2a7a6d7e 5000f098
65668a66 8fbafea3 9eea7316 9ec49a0c a2e164f2 e2921065 78b4d207 af96db63 16a109fc cf296e0e
64d4a9b0 a159aa0c d15caeb1 cc01bc71 4e7dceee d31ba79c b9af3c5b 5d54fe85 3e4a6285 d5b15553
5cc1ec00 704e839b 75a4533b fcf40d73 b4b0c86b f1c93a13 b6fdd8d2 edb9a9aa e5d382cc 176401ee
23e8347a a774718a 59d075f1 be77e43d 9d3dbd5d 03d41637 960e0051 569978fb e14667ab f2425b80
8d3318c7 7aed854b 0d5e6a53 1dbe2057 c906a516 d462bc5b 32b166e2 bde85b5c f1ae86f8 4da01e33
8c1c3ecf 21dae628 1732ece6 10b1e437 3dabbf50 0b2235d1 1c8d17cf 771784bd c6470551 75ed63c0
5f05848e f275800f 47acb214 5ef5f5cc 4a6c55f0 81e63390 c95feebc d2a661c9 cb0efde5 8e5706a8
eb97605d 21b7503b bd09f823 16c5dcbb 28997058 9ecc6e27 d53f05ee c899e9ab 85670ceb db1bd100
c5ad2ca2 afa07979 c4dcde5f f5d6415d 92dce58b f016ce53 c2cf7ad8 77fb433e d5fc4598 ce418a8b
bdaa4ba5 75c4fd57 ead1a2d6 54c405cb 61581509 d8746b79 69bb2a75 e45298f4 ddee96b8 8ff8f65f
7c0f12e5 3d8249ed 1eee5f8a 738d924a 3b8177e8 d5d06cf8 a35f4e59 483d8491 277528e5 55f85378
5b2ce2ab 0f2d9151 9eb64475 a8ba596c ce203062 57f1387a 3adc0fd2 27816a21 7c07a81c e7ad2424
0e10bbc2 af7cb463 844e8902 df47a856 c29ccd68 0159addb 9662f73a 7b8c04bc cb9945cb 1d620226
2d04839d e69b2663 4d8c3d65 66f6f574 c779d8c0 11c296bb a5b23c27 a82cb572 cba8087d 8427bdee
a016f560 127918a8 9fce81e6 a71cbef2 c8ba0fac 5e31d364 7a8cb071 8f4a23c8 f156eebb 4b023b8d
6140a560 1264fe04 f89dab33 fb71d7a0 0c9b9b5e 0fd5b665 0e1a5c45 8efb11e8 6f0c40cc 0c0927d3
568cf1ef 80001f42 2fdb64c7 311693a1 4aa0354c f0e63651 dd631fa5 05ab217a c8c7688a f68f5fba
a5c4f19b b3508ca4 e27cdff6 b7f5eb6b 17ffc7d4 09a491bc ca9ad59f a6baf003 ebee19cf ed7e7256
d18d85a1 5d3f2568 d8818650 b1d71bdd 5febcb2a a6784016 e604651d ea757d09 0c0a24dd 746b4920
59686609 16c6d687 60068f53 493fb3bd 9f215a50 3b76196b c57dd94b ba7ca16c 28b03401 65c2cdf3
6d957400 8ced3a2e 40bc1fbc 0e8efdb1 47978875 a523b8a5 0de802a9 8e95dafe 052c8bf0 eee41c74
5cd881d6 e34a04fb f2d07aef e0f19b1b 6c8469e6 837254ad e78bacf8 ce1bf21e ec9d876c da2d5ddf
74d42f56 2bdeeebb 58c611f4 74489a5f b322f0ac cb8be690 1a585fdf 3fe0a428 4c419bd9 8f3b450b
a73c96c3 6fb1fffc 20081d54 30922ec2 619e15d3 0f09756c 83229ae1 db8b47cd ac0ac115 bae737ea
ccc0d11f 00ba8c68 e8d80c9e 58a74fba 435defab bcdebcae 6fafe157 f25337d9 b783e3e2 2b26aa77
37fe7442 e3150d6b dc22df9c 1d89630a 77d0eede dfd0d7d7 e08265d3 8cdb8a31 d1af74ff b4894773
4e94da3e b9edd5d6 3535f816 394057df af1fb47c b283fa9d f6e31e32 707bb18f ded91263 054fa708
450ca79f 63ba5cf2 feb929d2 08f2c087 6a943bec c594f813 4a5bc83d cb3a9e35 d884a089 afad2cd5
23cfcdc0 e23270a4 262aa463 e5f4a546 1d6533fc e56ff58c d7bc2b83 8ab17fca 3b8731a4 5ad636e6
3fbcd643 5b63d54d b90ccf05 22e8acab f8f42dab d2430913 79ff5557 4e07f88c 7784449a 2da89eae
94be6511 6f5f7289 02ea4cfd d0f24d42 d330880f 6407e321 15f1ead2 bb479099 38591b08 aca5457b
665cb649 b740cce3 ef4ed159 83ce8ed6 35481f1f a907dcd1 fdf81e42 53188c43 622f78a0 23722f19
337aa539 372b2866 21b975cc a09c5805 2885bd35 acc5fcfd a59173f6 7bc37807 078b6337 bc2b641a
7e7e1efa ddcdea17 fa3b09fa e3c11aed f67d6360 8fd9faae fe4f7960 d9dfbcca 8479789a 4c65131a
66e198a9 96d3d910 cf831249 05b09f34 2393a092 d87c10fb f73d38d4 1a59ae80 dddee670 7764fe30
47ea42ba 08700565 32dd5a80 df4ecfab 19f6d422 bc73402b 396b89ff bd1bbf8d 7b2a7ce1 37cc1327
72e63586 39024efc b44c0dd4 ff322b88 240a0aae 1f396f4a 627f4100 3c4ee273 ec6b968d 1d35765c
a50301fb 9823d8a3 e1781e18 09b4f852 f101eb73 645e3823 39a62e90 7ecf5a33 f52fbee9 4a95a313
5429cdd7 119704b4 3964484c 7deebd61 e3418051 f8e8aad5 7cf6c2a5 535c7d38 15ef9250 6d8913dc
2c6cd6bc ce31bc31 20ec0fa2 c6c06e2a 9f0b8877 b5c14368 43ef89a5 c1781078 ada979c9 3db92d83
6b76420f 16211679 3cdbc7a1 0dfbe9c1 261ebb5a e0a4a750 38e618d4 7c3c4c8f 0872e662 5dadf38f
0ce91931 8f11e715 a6c539a4 2e058f0f 11d4cbe2 64884ac0 be69b128 5d3a6001 09f1148a 5e11ce05
221e0113 a85d8500 ec6e866e 51d0156c c3cdd0cb da22eceb 3625464b fe1fcac3 8ed99c0d 396028af
bfb66b6a c45089d1 5676df7a 78965ac8 95e1ae3a 87309999 3ee30d7d 6c5390cc 77a056ad b87b9c4c
1fbfef0b 9d5878ec f9df5531 bec09d14 248193af 27847953 83adcdc3 59cf66b6 246d96e7 9ce02263
d96f18a0 3597ef41 c9e94074 6d9c18ea 4c494f58 452226cc 0b96c21b a669ee16 fa8191d6 ccb8c704
ce121992 9c13e586 9c575f24 3e3c72ac 64b71d39 5cef5abf 30bd6e02 bd6c25c8 c0c8b7ff 402a751c
c5422f15 a445a094 47cdc106 7a046ac3 897a6460 a0846f97 2afc471b a5a4d641 d944d8c5 ced13ab8
d14f4c04 fdcc6bf6 48c6f766 42511fe1 afc68546 e621afcf 1184c60c c6edddf8 9b52fdd9 f4b2c9c2
fdeaa6c6 a25fe1bc e854d62f 6c25bfbc 7e29cb29 96e86cd1 1c187972 c553c840 65dd4608 3b7d9853
728f53a6 56f531fb 83e75b87 30b07078 3ab97e5a 3152957f c8fc4038 428303c8 4e51540d 33e6513f
a6db1368 e69d6748 0e46a5b2 0645ebdd 14028734 d043cf9c 20071a6b 61c63f59 f602b7e6 36bf33ed
ba5bdded 6e4d87ab 77532f3c 645f5606 b18a305f 8d2b05b9 1d656f10 bc892a12 2a6d1961 4f5b739e
de782757 0be7471e 9f5f5dda 0a230585 be1a9b92 fd7486d6 4496bf6f 8a7ad107 e0d68cdc 5c8f1ad4
277d66f0 c17227d0 3c9427d6 92dc2c9a 7e51d22b 06ba433b bddda47d d323d5bf b618db78 8b7fb752
30fe2f2e abd87a85 b8cd583b 4c960814 dd6a57eb 2fb7841d 8bfd3a8e bb461d70 30f9a8ee 3be1eb43
fa111175 cf6699fe d7ec99d4 4be45ffb d89c5cf8 dbed8462 1f9aa30a 862f0bb3 a96faeed 27759786
46bff1e3 570ac60e 661f1043 f10d2bfd 54d3f849 71623120 6446c91f 268bece3 5a6b0ee6 beb27c33
cca88175 7578cf77 563bc255 945e510a 56ef1148 d9de967d c1d75cbf b9524712 25a87895 5ae65b5c
0bb20a5b 4dd70f3b 76cc43ef 0c81e2b6 72fb2720 802884fd 3c95dd32 162805f6 980c9ff1 0bb69e4e
c953d482 adb913e2 cc8cc391 ca0f91e1 b6017d66 8be892ff 74c0c767 5d2b7aa9 1a9c38b5 20596e2b
5eca6d40 25051518 d342dac3 df5d4983 5c8b1fe0 9fc7e3be 1626659d 3e402820 d9f1a0b9 98d12e3e
d44880ee 3a50128e cc2a5eca 2f7f8d04 198f1e61 16cb47a2 1f5e096a 0871515d 58c0813f 03c25f88
4e219090 8ba60fba 9c55bd72 af4a4424 09ff4c66 492edb02 1665559e 9c5ce132 c9c102fc a3c66e0b
69653960 5887a6a0 f168c95e 7f5703d0 3af5c531 32ca74d2 3263359e f85c0fb3 0fb50550 a6447564
7b184836 bfd81158 a755f9fc aef00750 fb8bbebd 8ffb0cbe 9ff3340e 0c08f3ac 572d0b7c 27606e0e
ddad4f33 f7347de2 0dc13abf e2e09368 61ddaf7e deebaf8d e9e256ae 8672a81a c291565a 1dae28ac
c11526d2 5394c6b7 b92460ba 78731184 59ed28f4 7db3addb 2d54e063 5f3ca807 eda26567 0ca4863b
9c6dde94 bb299984 3f10bb35 76fcdc7c b977282a aaea2dda 128b786b bdf199fa 4f54402b 7faad213
80e46b17 51533a91 031984c8 0c3e9073 69b2b9d0 e72e2542 a9e141a8 f49b43ff d25c3eab 735895a6
cbf04315 75124c1b 6af4c1df 81b727e1 50071486 068dcff1 4dde30a0 18164eb7 ad19d3cf 5f53d2ee
7694b73c a754db07 0f1577dd 6d81ee41 98bb8200 581f2343 3c8f9317 db7238f8 7f44cc32 e63868b2
9ea004b8 e42bec7f 72169f20 acc445ec f261a0ff acea10e3 2ca937fa ab4f5c93 df06d99b
