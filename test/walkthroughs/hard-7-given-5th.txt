No. 7 · hard · Trumpet · easy with the 5th breath given

Given: the 5th breath goes ABGLHK to hole N.

 1. To melt A's 7 layers, the 1st, 2nd, 3rd, 4th, 6th and 7th breaths must cross it.
 2. Other breaths melt G's 1 layer, so the 1st, 2nd, 3rd, 4th, 6th and 7th breaths can't cross it.
 3. Other breaths melt K's 1 layer, so the 1st, 2nd, 3rd, 4th, 6th and 7th breaths can't cross it.
 4. Other breaths melt L's 1 layer, so the 1st, 2nd, 3rd, 4th, 6th and 7th breaths can't cross it.
 5. With a note of 1, the 7th breath can't get to anything but A and out again.
 6. To melt B's 6 layers, the 1st, 2nd, 3rd, 4th and 6th breaths must cross it.
 7. With a note of 4, the 6th breath can't get to anything but A, B, C, D, E or H and out again.
 8. With a note of 8, the 4th breath can't get to R, S, U, V or X and out again.
 9. With a note of 7, the 3rd breath can't get to P, R, S, U, V, W or X and out again.
10. To melt U's 2 layers, the 1st and 2nd breaths must cross it.
11. To melt V's 2 layers, the 1st and 2nd breaths must cross it.
12. To melt X's 2 layers, the 1st and 2nd breaths must cross it.
13. One route is left for the 2nd breath: ABECFJMPUVX to the bell.
14. To melt R's 1 layer, the 1st breath must cross it.
15. To melt S's 1 layer, the 1st breath must cross it.
16. One route is left for the 1st breath: ABECFJMPSURVX to the bell.
17. Other breaths melt P's 2 layers, so the 4th breath can't cross it.
18. To melt W's 1 layer, the 4th breath must cross it.
19. With a note of 7, the 3rd breath can't get to D, H, N, Q or T and out again.
20. To melt N's 1 layer, the 4th breath must cross it.
21. To melt Q's 1 layer, the 4th breath must cross it.
22. To melt T's 1 layer, the 4th breath must cross it.
23. One route is left for the 4th breath: ABDHNQTW to the bell.
24. To melt C's 4 layers, the 3rd and 6th breaths must cross it.
25. Other breaths melt D's 1 layer, so the 6th breath can't cross it.
26. To melt E's 4 layers, the 3rd and 6th breaths must cross it.
27. To melt F's 3 layers, the 3rd breath must cross it.
28. Other breaths melt H's 2 layers, so the 6th breath can't cross it.
29. To melt J's 3 layers, the 3rd breath must cross it.
30. To melt M's 3 layers, the 3rd breath must cross it.

That leaves one route for each breath:
  1st: ABECFJMPSURVX to the bell
  2nd: ABECFJMPUVX to the bell
  3rd: ABECFJM to hole P
  4th: ABDHNQTW to the bell
  5th: ABGLHK to hole N
  6th: ABEC to hole F
  7th: A to hole B
