No. 7 · hard · Trumpet · medium with the 6th breath given

Given: the 6th breath goes ABEC to hole F.

 1. To melt A's 7 layers, the 1st, 2nd, 3rd, 4th, 5th and 7th breaths must cross it.
 2. With a note of 1, the 7th breath can't get to anything but A and out again.
 3. To melt B's 6 layers, the 1st, 2nd, 3rd, 4th and 5th breaths must cross it.
 4. With a note of 6, the 5th breath can't get to M, P, R, S, T, U, V, W or X and out again.
 5. With a note of 8, the 4th breath can't get to R, S, U, V or X and out again.
 6. With a note of 7, the 3rd breath can't get to P, R, S, U, V, W or X and out again.
 7. To melt U's 2 layers, the 1st and 2nd breaths must cross it.
 8. To melt V's 2 layers, the 1st and 2nd breaths must cross it.
 9. To melt X's 2 layers, the 1st and 2nd breaths must cross it.
10. One route is left for the 2nd breath: ABECFJMPUVX to the bell.
11. To melt R's 1 layer, the 1st breath must cross it.
12. To melt S's 1 layer, the 1st breath must cross it.
13. One route is left for the 1st breath: ABECFJMPSURVX to the bell.
14. Other breaths melt P's 2 layers, so the 4th breath can't cross it.
15. To melt W's 1 layer, the 4th breath must cross it.
16. With a note of 7, the 3rd breath can't get to D, G, H, K, L, N, Q or T and out again.
17. To melt H's 2 layers, the 4th and 5th breaths must cross it.
18. To melt T's 1 layer, the 4th breath must cross it.
19. With a note of 8, the 4th breath can't get to K and out again.
20. To melt K's 1 layer, the 5th breath must cross it.
21. One route is left for the 3rd breath: ABECFJM to hole P.
22. Other breaths melt C's 4 layers, so the 4th and 5th breaths can't cross it.
23. Other breaths melt E's 4 layers, so the 4th and 5th breaths can't cross it.
24. Other breaths melt F's 3 layers, so the 4th and 5th breaths can't cross it.
25. Other breaths melt J's 3 layers, so the 4th and 5th breaths can't cross it.
26. Other breaths melt M's 3 layers, so the 4th breath can't cross it.
27. (medium) The 4th breath goes ABDHNQTW to the bell or ABGHNQTW to the bell. Either way, it crosses N and Q, and misses L.
28. To melt L's 1 layer, the 5th breath must cross it.
29. Other breaths melt N's 1 layer, so the 5th breath can't cross it.
30. Other breaths melt Q's 1 layer, so the 5th breath can't cross it.
31. One route is left for the 5th breath: ABGLHK to hole N.
32. To melt D's 1 layer, the 4th breath must cross it.
33. Other breaths melt G's 1 layer, so the 4th breath can't cross it.

That leaves one route for each breath:
  1st: ABECFJMPSURVX to the bell
  2nd: ABECFJMPUVX to the bell
  3rd: ABECFJM to hole P
  4th: ABDHNQTW to the bell
  5th: ABGLHK to hole N
  6th: ABEC to hole F
  7th: A to hole B
