No. 7 · medium · Ram's horn · 6th breath given

Given: the 6th breath goes A to hole B.

 1. To melt A's 6 layers, the 1st, 2nd, 3rd, 4th and 5th breaths must cross it.
 2. To melt B's 5 layers, the 1st, 2nd, 3rd, 4th and 5th breaths must cross it.
 3. With a note of 4, the 5th breath can't get to H, K, L, M, N, P, Q, R, S or T and out again.
 4. With a note of 6, the 4th breath can't get to Q, R, S or T and out again.
 5. With a note of 8, the 3rd breath can't get to R and out again.
 6. With a note of 8, the 2nd breath can't get to R and out again.
 7. To melt R's 1 layer, the 1st breath must cross it.
 8. With a note of 9, the 1st breath can't get to C, H, K or N and out again.
 9. One route is left for the 1st breath: ABEJLPQTR to the bell.
10. Other breaths melt T's 1 layer, so the 2nd and 3rd breaths can't cross it.
11. With a note of 8, the 2nd breath can't get to C, F, H, K, M or N and out again.
12. To melt M's 2 layers, the 3rd and 4th breaths must cross it.
13. To melt N's 2 layers, the 3rd and 4th breaths must cross it.
14. (medium) The 4th breath goes ABDGMN to hole K, ABEGMN to hole K or ABEJMN to hole K. So earlier breaths wore K through, and no later one crosses it.
15. To melt K's 1 layer, the 3rd breath must cross it.
16. (medium) The 4th breath goes ABDGMN to hole K, ABEGMN to hole K or ABEJMN to hole K. In each case, it misses C, F, H, L and P.
17. To melt H's 1 layer, the 3rd breath must cross it.
18. (medium) The 3rd breath goes ABDFHKNM to hole G or ABDFHKNM to hole J. Either way, it crosses D and F, and misses C, E, G, J, L, P, Q and S.
19. To melt C's 1 layer, the 5th breath must cross it.
20. Other breaths melt F's 1 layer, so the 5th breath can't cross it.
21. To melt L's 2 layers, the 2nd breath must cross it.
22. To melt P's 2 layers, the 2nd breath must cross it.
23. To melt Q's 2 layers, the 2nd breath must cross it.
24. To melt S's 1 layer, the 2nd breath must cross it.
25. One route is left for the 5th breath: ABDC to hole F.
26. Other breaths melt D's 2 layers, so the 2nd and 4th breaths can't cross it.
27. To melt E's 3 layers, the 2nd and 4th breaths must cross it.
28. One route is left for the 2nd breath: ABEJLPQS to the bell.
29. To melt G's 1 layer, the 4th breath must cross it.
30. Other breaths melt J's 2 layers, so the 4th breath can't cross it.

That leaves one route for each breath:
  1st: ABEJLPQTR to the bell
  2nd: ABEJLPQS to the bell
  3rd: ABDFHKNM to hole J
  4th: ABEGMN to hole K
  5th: ABDC to hole F
  6th: A to hole B
