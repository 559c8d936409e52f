No. 7 · medium · Ram's horn · 3rd breath given

Given: the 3rd breath goes ABDFHKNM to hole J.

 1. To melt A's 6 layers, the 1st, 2nd, 4th, 5th and 6th breaths must cross it.
 2. Other breaths melt F's 1 layer, so the 1st, 2nd, 4th, 5th and 6th breaths can't cross it.
 3. Other breaths melt H's 1 layer, so the 1st, 2nd, 4th, 5th and 6th breaths can't cross it.
 4. Other breaths melt K's 1 layer, so the 1st, 2nd, 4th, 5th and 6th breaths can't cross it.
 5. With a note of 1, the 6th breath can't get to anything but A and out again.
 6. To melt B's 5 layers, the 1st, 2nd, 4th and 5th breaths must cross it.
 7. With a note of 4, the 5th breath can't get to L, M, N, P, Q, R, S or T and out again.
 8. With a note of 6, the 4th breath can't get to Q, R, S or T and out again.
 9. To melt Q's 2 layers, the 1st and 2nd breaths must cross it.
10. With a note of 8, the 2nd breath can't get to R and out again.
11. To melt R's 1 layer, the 1st breath must cross it.
12. With a note of 9, the 1st breath can't get to C or N and out again.
13. One route is left for the 1st breath: ABEJLPQTR to the bell.
14. To melt S's 1 layer, the 2nd breath must cross it.
15. Other breaths melt T's 1 layer, so the 2nd breath can't cross it.
16. With a note of 8, the 2nd breath can't get to C, M or N and out again.
17. To melt M's 2 layers, the 4th breath must cross it.
18. To melt N's 2 layers, the 4th breath must cross it.
19. One route is left for the 2nd breath: ABEJLPQS to the bell.
20. Other breaths melt J's 2 layers, so the 4th and 5th breaths can't cross it.
21. Other breaths melt L's 2 layers, so the 4th breath can't cross it.
22. Other breaths melt P's 2 layers, so the 4th breath can't cross it.
23. (medium) The 4th breath goes ABDGMN to hole K or ABEGMN to hole K. Either way, it crosses G, and misses C.
24. To melt C's 1 layer, the 5th breath must cross it.
25. Other breaths melt G's 1 layer, so the 5th breath can't cross it.
26. One route is left for the 5th breath: ABDC to hole F.
27. Other breaths melt D's 2 layers, so the 4th breath can't cross it.
28. To melt E's 3 layers, the 4th breath must cross it.

That leaves one route for each breath:
  1st: ABEJLPQTR to the bell
  2nd: ABEJLPQS to the bell
  3rd: ABDFHKNM to hole J
  4th: ABEGMN to hole K
  5th: ABDC to hole F
  6th: A to hole B
