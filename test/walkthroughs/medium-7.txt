No. 7 · medium · Ram's horn

 1. To melt A's 6 layers, the 1st, 2nd, 3rd, 4th, 5th and 6th breaths must cross it.
 2. With a note of 1, the 6th breath can't get to anything but A and out again.
 3. To melt B's 5 layers, the 1st, 2nd, 3rd, 4th and 5th breaths must cross it.
 4. With a note of 4, the 5th breath can't get to H, K, L, M, N, P, Q, R, S or T and out again.
 5. With a note of 6, the 4th breath can't get to Q, R, S or T and out again.
 6. With a note of 8, the 3rd breath can't get to R and out again.
 7. With a note of 8, the 2nd breath can't get to R and out again.
 8. To melt R's 1 layer, the 1st breath must cross it.
 9. With a note of 9, the 1st breath can't get to C, H, K or N and out again.
10. One route is left for the 1st breath: ABEJLPQTR to the bell.
11. Other breaths melt T's 1 layer, so the 2nd and 3rd breaths can't cross it.
12. With a note of 8, the 2nd breath can't get to C, F, H, K, M or N and out again.
13. To melt M's 2 layers, the 3rd and 4th breaths must cross it.
14. To melt N's 2 layers, the 3rd and 4th breaths must cross it.
15. (medium) The 4th breath goes ABDGMN to hole K, ABEGMN to hole K or ABEJMN to hole K. So earlier breaths wore K through, and no later one crosses it.
16. To melt K's 1 layer, the 3rd breath must cross it.
17. (medium) The 4th breath goes ABDGMN to hole K, ABEGMN to hole K or ABEJMN to hole K. In each case, it misses C, F, H, L and P.
18. To melt H's 1 layer, the 3rd breath must cross it.
19. (medium) The 3rd breath goes ABDFHKNM to hole G or ABDFHKNM to hole J. Either way, it crosses D and F, and misses C, E, G, J, L, P, Q and S.
20. To melt C's 1 layer, the 5th breath must cross it.
21. Other breaths melt F's 1 layer, so the 5th breath can't cross it.
22. To melt L's 2 layers, the 2nd breath must cross it.
23. To melt P's 2 layers, the 2nd breath must cross it.
24. To melt Q's 2 layers, the 2nd breath must cross it.
25. To melt S's 1 layer, the 2nd breath must cross it.
26. One route is left for the 5th breath: ABDC to hole F.
27. Other breaths melt D's 2 layers, so the 2nd and 4th breaths can't cross it.
28. To melt E's 3 layers, the 2nd and 4th breaths must cross it.
29. One route is left for the 2nd breath: ABEJLPQS to the bell.
30. To melt G's 1 layer, the 4th breath must cross it.
31. Other breaths melt J's 2 layers, so the 4th breath can't cross it.

That leaves one route for each breath:
  1st: ABEJLPQTR to the bell
  2nd: ABEJLPQS to the bell
  3rd: ABDFHKNM to hole J
  4th: ABEGMN to hole K
  5th: ABDC to hole F
  6th: A to hole B
