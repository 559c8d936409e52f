No. 1 · easy · Goat horn · 2nd breath given

Given: the 2nd breath goes ABCEGHKMP to the bell.

 1. To melt A's 5 layers, the 1st, 3rd, 4th and 5th breaths must cross it.
 2. To melt B's 5 layers, the 1st, 3rd, 4th and 5th breaths must cross it.
 3. To melt C's 5 layers, the 1st, 3rd, 4th and 5th breaths must cross it.
 4. Other breaths melt G's 1 layer, so the 1st, 3rd, 4th and 5th breaths can't cross it.
 5. Other breaths melt H's 1 layer, so the 1st, 3rd, 4th and 5th breaths can't cross it.
 6. Other breaths melt K's 1 layer, so the 1st, 3rd, 4th and 5th breaths can't cross it.
 7. Other breaths melt M's 1 layer, so the 1st, 3rd, 4th and 5th breaths can't cross it.
 8. Other breaths melt P's 1 layer, so the 1st, 3rd, 4th and 5th breaths can't cross it.
 9. With a note of 3, the 5th breath can't get to D, E, F, J, L or N and out again.
10. To melt E's 4 layers, the 1st, 3rd and 4th breaths must cross it.
11. With a note of 5, the 4th breath can't get to J, L or N and out again.
12. To melt J's 2 layers, the 1st and 3rd breaths must cross it.
13. To melt L's 2 layers, the 1st and 3rd breaths must cross it.
14. With a note of 7, the 3rd breath can't get to N and out again.
15. To melt N's 1 layer, the 1st breath must cross it.
16. With a note of 8, the 1st breath can't get to D and out again.
17. One route is left for the 3rd breath: ABCEFJL to hole N.
18. To melt D's 1 layer, the 4th breath must cross it.
19. One route is left for the 4th breath: ABCED to hole F.
20. To melt F's 2 layers, the 1st breath must cross it.

That leaves one route for each breath:
  1st: ABCEFJLN to the bell
  2nd: ABCEGHKMP to the bell
  3rd: ABCEFJL to hole N
  4th: ABCED to hole F
  5th: ABC to hole E
