No. 8538 · easy · Cornet

 1. To melt A's 5 layers, the 1st, 2nd, 3rd, 4th and 5th breaths must cross it.
 2. With a note of 1, the 5th breath can't get to anything but A and out again.
 3. To melt B's 4 layers, the 1st, 2nd, 3rd and 4th breaths must cross it.
 4. With a note of 4, the 4th breath can't get to J, K, L, M, N, P or Q and out again.
 5. With a note of 6, the 3rd breath can't get to M, P or Q and out again.
 6. With a note of 7, the 1st breath can't get to C, E, F, G, J, L, M or Q and out again.
 7. To melt M's 1 layer, the 2nd breath must cross it.
 8. To melt Q's 1 layer, the 2nd breath must cross it.
 9. One route is left for the 2nd breath: ABDHKLMQ to the bell.
10. To melt J's 1 layer, the 3rd breath must cross it.
11. Other breaths melt L's 1 layer, so the 3rd breath can't cross it.
12. To melt P's 1 layer, the 1st breath must cross it.
13. One route is left for the 3rd breath: ABCEJG to hole H.
14. Other breaths melt C's 1 layer, so the 4th breath can't cross it.
15. To melt D's 3 layers, the 1st and 4th breaths must cross it.
16. Other breaths melt E's 1 layer, so the 4th breath can't cross it.
17. To melt F's 1 layer, the 4th breath must cross it.
18. Other breaths melt G's 1 layer, so the 4th breath can't cross it.
19. To melt K's 2 layers, the 1st breath must cross it.
20. To melt N's 1 layer, the 1st breath must cross it.
21. One route is left for the 4th breath: ABDF to hole H.
22. To melt H's 2 layers, the 1st breath must cross it.

That leaves one route for each breath:
  1st: ABDHKNP to the bell
  2nd: ABDHKLMQ to the bell
  3rd: ABCEJG to hole H
  4th: ABDF to hole H
  5th: A to hole B
