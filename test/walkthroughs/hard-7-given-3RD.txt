No. 7 · hard · Trumpet · 3rd breath given

Given: the 3rd breath goes ABECFJM to hole P.

 1. To melt A's 7 layers, the 1st, 2nd, 4th, 5th, 6th and 7th breaths must cross it.
 2. With a note of 1, the 7th breath can't get to anything but A and out again.
 3. To melt B's 6 layers, the 1st, 2nd, 4th, 5th and 6th breaths must cross it.
 4. With a note of 4, the 6th breath can't get to anything but A, B, C, D, E, G, H or L and out again.
 5. With a note of 6, the 5th breath can't get to M, P, R, S, T, U, V, W or X and out again.
 6. With a note of 8, the 4th breath can't get to R, S, U, V or X and out again.
 7. To melt U's 2 layers, the 1st and 2nd breaths must cross it.
 8. To melt V's 2 layers, the 1st and 2nd breaths must cross it.
 9. To melt X's 2 layers, the 1st and 2nd breaths must cross it.
10. One route is left for the 2nd breath: ABECFJMPUVX to the bell.
11. To melt R's 1 layer, the 1st breath must cross it.
12. To melt S's 1 layer, the 1st breath must cross it.
13. One route is left for the 1st breath: ABECFJMPSURVX to the bell.
14. Other breaths melt F's 3 layers, so the 4th and 5th breaths can't cross it.
15. Other breaths melt J's 3 layers, so the 4th and 5th breaths can't cross it.
16. Other breaths melt M's 3 layers, so the 4th breath can't cross it.
17. Other breaths melt P's 2 layers, so the 4th breath can't cross it.
18. To melt T's 1 layer, the 4th breath must cross it.
19. To melt W's 1 layer, the 4th breath must cross it.
20. With a note of 8, the 4th breath can't get to K and out again.
21. To melt K's 1 layer, the 5th breath must cross it.
22. (medium) The 4th breath goes ABDHNQTW to the bell, ABGHNQTW to the bell or ABGLNQTW to the bell. In each case, it crosses N and Q, and misses C and E.
23. Other breaths melt N's 1 layer, so the 5th breath can't cross it.
24. Other breaths melt Q's 1 layer, so the 5th breath can't cross it.
25. (hard) The 4th breath goes ABDHNQTW to the bell, ABGHNQTW to the bell or ABGLNQTW to the bell. The ice at D and G allows none of that if the 5th goes ABDGHK to hole N, so strike that route.
26. (medium) The 5th breath goes ABEGHK to hole N, ABGDHK to hole N or ABGLHK to hole N. In each case, it crosses G and H, and misses C.
27. To melt C's 4 layers, the 6th breath must cross it.
28. Other breaths melt G's 1 layer, so the 4th and 6th breaths can't cross it.
29. With a note of 4, the 6th breath can't get to L and out again.
30. With a note of 8, the 4th breath can't get to L and out again.
31. To melt L's 1 layer, the 5th breath must cross it.
32. One route is left for the 6th breath: ABEC to hole F.
33. Other breaths melt E's 4 layers, so the 5th breath can't cross it.
34. To melt H's 2 layers, the 4th breath must cross it.
35. One route is left for the 5th breath: ABGLHK to hole N.
36. To melt D's 1 layer, the 4th breath must cross it.

That leaves one route for each breath:
  1st: ABECFJMPSURVX to the bell
  2nd: ABECFJMPUVX to the bell
  3rd: ABECFJM to hole P
  4th: ABDHNQTW to the bell
  5th: ABGLHK to hole N
  6th: ABEC to hole F
  7th: A to hole B
