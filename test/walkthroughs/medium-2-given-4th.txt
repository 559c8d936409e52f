No. 2 · medium · Long lur · 4th breath given

Given: the 4th breath goes ACDFJK to hole M.

 1. To melt A's 6 layers, the 1st, 2nd, 3rd, 5th and 6th breaths must cross it.
 2. Other breaths melt K's 1 layer, so the 1st, 2nd, 3rd, 5th and 6th breaths can't cross it.
 3. With a note of 2, the 6th breath can't get to anything but A, B or C and out again.
 4. With a note of 5, the 5th breath can't get to L, M, N, P, Q, R, S or T and out again.
 5. With a note of 8, the 3rd breath can't get to S and out again.
 6. To melt S's 2 layers, the 1st and 2nd breaths must cross it.
 7. (medium) The 2nd breath goes ABCEGHLPQS to the bell, ACDEGHLPQS to the bell or ACEGHLPTQS to the bell. In each case, it crosses C, E, G, H, L, P and Q, and misses F, J, M, N and R.
 8. (medium) The 1st breath goes ABCDEGHLPTQS to the bell, ABCDFEGHLPQS to the bell or ACDFEGHLPTQS to the bell. In each case, it crosses C, D, E, G, H, L, P and Q, and misses J, M, N and R.
 9. Other breaths melt L's 2 layers, so the 3rd breath can't cross it.
10. To melt M's 1 layer, the 3rd breath must cross it.
11. To melt N's 1 layer, the 3rd breath must cross it.
12. Other breaths melt P's 2 layers, so the 3rd breath can't cross it.
13. Other breaths melt Q's 2 layers, so the 3rd breath can't cross it.
14. To melt R's 1 layer, the 3rd breath must cross it.
15. With a note of 8, the 3rd breath can't get to T and out again.
16. (medium) The 3rd breath goes ACDFJMNR to the bell or ACEFJMNR to the bell. Either way, it crosses C, F and J, and misses B, G and H.
17. Other breaths melt F's 2 layers, so the 1st and 5th breaths can't cross it.
18. To melt G's 3 layers, the 5th breath must cross it.
19. To melt H's 3 layers, the 5th breath must cross it.
20. Other breaths melt J's 2 layers, so the 5th breath can't cross it.
21. One route is left for the 5th breath: ACEGH to hole L.
22. To melt B's 3 layers, the 1st, 2nd and 6th breaths must cross it.
23. Other breaths melt C's 5 layers, so the 6th breath can't cross it.
24. Other breaths melt E's 3 layers, so the 3rd breath can't cross it.
25. One route is left for the 3rd breath: ACDFJMNR to the bell.
26. Other breaths melt D's 3 layers, so the 2nd breath can't cross it.
27. One route is left for the 2nd breath: ABCEGHLPQS to the bell.
28. To melt T's 1 layer, the 1st breath must cross it.

That leaves one route for each breath:
  1st: ABCDEGHLPTQS to the bell
  2nd: ABCEGHLPQS to the bell
  3rd: ACDFJMNR to the bell
  4th: ACDFJK to hole M
  5th: ACEGH to hole L
  6th: AB to hole C
