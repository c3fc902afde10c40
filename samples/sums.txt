# The script that `oldink record` made sums.ink from.

# 7 + 5 = 13, which the pupil corrects to 12.
draw pupil 5 1f3a93 314,300 399,300 330,440
draw pupil 5 1f3a93 482,375 562,375
draw pupil 5 1f3a93 526,335 518,415
draw pupil 5 1f3a93 739,300 679,300 668,361 688,351 709,352 726,363 736,381 735,403 724,423 706,436 685,440 665,433 652,418
draw pupil 5 1f3a93 834,355 914,355
draw pupil 5 1f3a93 830,395 910,395
draw pupil 5 1f3a93 1026,325 1059,300 1045,440
draw pupil 5 1f3a93 1131,322 1144,307 1162,300 1181,303 1195,314 1200,332 1194,350 1179,363 1160,368 1181,373 1196,387 1198,406 1189,425 1170,437 1148,440 1128,432 1116,416
erase pupil 35 1130,295 1140,445 1175,295 1190,445
draw pupil 5 1f3a93 1128,331 1137,316 1150,305 1167,300 1183,303 1196,313 1203,327 1202,344 1194,360 1115,440 1200,440

# An underline that ran on too far. The pupil shortens it, and rubs a gap in it.
draw pupil 5 1f3a93 300,490 1700,490
erase pupil 40 1280,490 1700,490
erase pupil 30 940,490

# A scribble over it all, which is undone.
draw pupil 12 000000 300,300 500,450 700,300 900,450 1100,300
undo pupil

# 9 + 6 = 14, written too low and then moved up.
draw pupil 5 1f3a93 388,1538 385,1519 372,1505 354,1500 334,1505 319,1519 312,1538 315,1557 328,1571 346,1576 366,1571 381,1557 388,1538 370,1640
draw pupil 5 1f3a93 482,1575 562,1575
draw pupil 5 1f3a93 526,1535 518,1615
draw pupil 5 1f3a93 726,1500 685,1538 658,1590 656,1610 665,1628 682,1639 702,1639 721,1628 734,1610 736,1590 727,1572 710,1561 690,1561 671,1572 658,1590
draw pupil 5 1f3a93 834,1555 914,1555
draw pupil 5 1f3a93 830,1595 910,1595
draw pupil 5 1f3a93 1026,1525 1059,1500 1045,1640
draw pupil 5 1f3a93 1184,1500 1120,1595 1208,1595
draw pupil 5 1f3a93 1186,1550 1177,1640
move pupil 250,1450 1450,1700 250,650

# The teacher ticks the first sum, and crosses the second.
draw teacher 7 d62828 1480,380 1530,440 1650,280
draw teacher 7 d62828 1500,710 1620,830
draw teacher 7 d62828 1620,710 1500,830

# The pupil tries to rub out the cross.
erase pupil 60 1500,710 1620,830 1620,710 1500,830
