No. 7 · medium · Ram's horn · easy with the 4th breath given

Given: the 4th breath goes ABEGMN to hole K.

 1. To melt A's 6 layers, the 1st, 2nd, 3rd, 5th and 6th breaths must cross it.
 2. Other breaths melt G's 1 layer, so the 1st, 2nd, 3rd, 5th and 6th breaths can't cross it.
 3. With a note of 1, the 6th breath can't get to anything but A and out again.
 4. To melt B's 5 layers, the 1st, 2nd, 3rd and 5th breaths must cross it.
 5. With a note of 4, the 5th breath can't get to H, K, L, M, N, P, Q, R, S or T and out again.
 6. With a note of 8, the 3rd breath can't get to R and out again.
 7. With a note of 8, the 2nd breath can't get to R and out again.
 8. To melt R's 1 layer, the 1st breath must cross it.
 9. With a note of 9, the 1st breath can't get to C, F, H, K or N and out again.
10. With a note of 8, the 2nd breath can't get to C, F, H, K, M or N and out again.
11. To melt H's 1 layer, the 3rd breath must cross it.
12. To melt K's 1 layer, the 3rd breath must cross it.
13. To melt N's 2 layers, the 3rd breath must cross it.
14. One route is left for the 3rd breath: ABDFHKNM to hole J.
15. To melt C's 1 layer, the 5th breath must cross it.
16. Other breaths melt F's 1 layer, so the 5th breath can't cross it.
17. To melt L's 2 layers, the 1st and 2nd breaths must cross it.
18. Other breaths melt M's 2 layers, so the 1st breath can't cross it.
19. To melt P's 2 layers, the 1st and 2nd breaths must cross it.
20. To melt Q's 2 layers, the 1st and 2nd breaths must cross it.
21. One route is left for the 5th breath: ABDC to hole F.
22. Other breaths melt D's 2 layers, so the 1st and 2nd breaths can't cross it.
23. To melt E's 3 layers, the 1st and 2nd breaths must cross it.
24. To melt J's 2 layers, the 1st and 2nd breaths must cross it.
25. One route is left for the 1st breath: ABEJLPQTR to the bell.
26. To melt S's 1 layer, the 2nd breath must cross it.
27. Other breaths melt T's 1 layer, so the 2nd breath can't cross it.

That leaves one route for each breath:
  1st: ABEJLPQTR to the bell
  2nd: ABEJLPQS to the bell
  3rd: ABDFHKNM to hole J
  4th: ABEGMN to hole K
  5th: ABDC to hole F
  6th: A to hole B
