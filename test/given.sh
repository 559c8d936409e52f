#!/bin/sh
# Starts the built program off with one breath given.
set -eu

"$PROGRAM" steps medium 2 --given 4th > printed
diff - printed <<'END'
No. 2 · medium · Long lur · 4th breath given

Given: the 4th breath goes ACDFJK to hole M.

 1. To melt A's 6 layers, the 1st, 2nd, 3rd, 5th and 6th breaths must cross it.
 2. Other breaths melt K's 1 layer, so the 1st, 2nd, 3rd, 5th and 6th breaths can't cross it.
 3. With a note of 2, the 6th breath can't get to anything but A, B or C and out again.
 4. With a note of 5, the 5th breath can't get to L, M, N, P, Q, R, S or T and out again.
 5. With a note of 8, the 3rd breath can't get to S and out again.
 6. To melt S's 2 layers, the 1st and 2nd breaths must cross it.
 7. (medium) The 2nd breath goes ABCEGHLPQS to the bell, ACDEGHLPQS to the bell or ACEGHLPTQS to the bell. In each case, it crosses C, E, G, H, L, P and Q, and misses F, J, M, N and R.
 8. (medium) The 1st breath goes ABCDEGHLPTQS to the bell, ABCDFEGHLPQS to the bell or ACDFEGHLPTQS to the bell. In each case, it crosses C, D, E, G, H, L, P and Q, and misses J, M, N and R.
 9. Other breaths melt L's 2 layers, so the 3rd breath can't cross it.
10. To melt M's 1 layer, the 3rd breath must cross it.
11. To melt N's 1 layer, the 3rd breath must cross it.
12. Other breaths melt P's 2 layers, so the 3rd breath can't cross it.
13. Other breaths melt Q's 2 layers, so the 3rd breath can't cross it.
14. To melt R's 1 layer, the 3rd breath must cross it.
15. With a note of 8, the 3rd breath can't get to T and out again.
16. (medium) The 3rd breath goes ACDFJMNR to the bell or ACEFJMNR to the bell. Either way, it crosses C, F and J, and misses B, G and H.
17. Other breaths melt F's 2 layers, so the 1st and 5th breaths can't cross it.
18. To melt G's 3 layers, the 5th breath must cross it.
19. To melt H's 3 layers, the 5th breath must cross it.
20. Other breaths melt J's 2 layers, so the 5th breath can't cross it.
21. One route is left for the 5th breath: ACEGH to hole L.
22. To melt B's 3 layers, the 1st, 2nd and 6th breaths must cross it.
23. Other breaths melt C's 5 layers, so the 6th breath can't cross it.
24. Other breaths melt E's 3 layers, so the 3rd breath can't cross it.
25. One route is left for the 3rd breath: ACDFJMNR to the bell.
26. Other breaths melt D's 3 layers, so the 2nd breath can't cross it.
27. One route is left for the 2nd breath: ABCEGHLPQS to the bell.
28. To melt T's 1 layer, the 1st breath must cross it.

That leaves one route for each breath:
  1st: ABCDEGHLPTQS to the bell
  2nd: ABCEGHLPQS to the bell
  3rd: ACDFJMNR to the bell
  4th: ACDFJK to hole M
  5th: ACEGH to hole L
  6th: AB to hole C
END

"$PROGRAM" steps easy 1 --given 2nd > printed
diff - printed <<'END'
No. 1 · easy · Goat horn · 2nd breath given

Given: the 2nd breath goes ABCEGHKMP to the bell.

 1. To melt A's 5 layers, the 1st, 3rd, 4th and 5th breaths must cross it.
 2. To melt B's 5 layers, the 1st, 3rd, 4th and 5th breaths must cross it.
 3. To melt C's 5 layers, the 1st, 3rd, 4th and 5th breaths must cross it.
 4. Other breaths melt G's 1 layer, so the 1st, 3rd, 4th and 5th breaths can't cross it.
 5. Other breaths melt H's 1 layer, so the 1st, 3rd, 4th and 5th breaths can't cross it.
 6. Other breaths melt K's 1 layer, so the 1st, 3rd, 4th and 5th breaths can't cross it.
 7. Other breaths melt M's 1 layer, so the 1st, 3rd, 4th and 5th breaths can't cross it.
 8. Other breaths melt P's 1 layer, so the 1st, 3rd, 4th and 5th breaths can't cross it.
 9. With a note of 3, the 5th breath can't get to D, E, F, J, L or N and out again.
10. To melt E's 4 layers, the 1st, 3rd and 4th breaths must cross it.
11. With a note of 5, the 4th breath can't get to J, L or N and out again.
12. To melt J's 2 layers, the 1st and 3rd breaths must cross it.
13. To melt L's 2 layers, the 1st and 3rd breaths must cross it.
14. With a note of 7, the 3rd breath can't get to N and out again.
15. To melt N's 1 layer, the 1st breath must cross it.
16. With a note of 8, the 1st breath can't get to D and out again.
17. One route is left for the 3rd breath: ABCEFJL to hole N.
18. To melt D's 1 layer, the 4th breath must cross it.
19. One route is left for the 4th breath: ABCED to hole F.
20. To melt F's 2 layers, the 1st breath must cross it.

That leaves one route for each breath:
  1st: ABCEFJLN to the bell
  2nd: ABCEGHKMP to the bell
  3rd: ABCEFJL to hole N
  4th: ABCED to hole F
  5th: ABC to hole E
END

"$PROGRAM" steps hard 7 --given 3RD > printed
diff - printed <<'END'
No. 7 · hard · Trumpet · 3rd breath given

Given: the 3rd breath goes ABECFJM to hole P.

 1. To melt A's 7 layers, the 1st, 2nd, 4th, 5th, 6th and 7th breaths must cross it.
 2. With a note of 1, the 7th breath can't get to anything but A and out again.
 3. To melt B's 6 layers, the 1st, 2nd, 4th, 5th and 6th breaths must cross it.
 4. With a note of 4, the 6th breath can't get to anything but A, B, C, D, E, G, H or L and out again.
 5. With a note of 6, the 5th breath can't get to M, P, R, S, T, U, V, W or X and out again.
 6. With a note of 8, the 4th breath can't get to R, S, U, V or X and out again.
 7. To melt U's 2 layers, the 1st and 2nd breaths must cross it.
 8. To melt V's 2 layers, the 1st and 2nd breaths must cross it.
 9. To melt X's 2 layers, the 1st and 2nd breaths must cross it.
10. One route is left for the 2nd breath: ABECFJMPUVX to the bell.
11. To melt R's 1 layer, the 1st breath must cross it.
12. To melt S's 1 layer, the 1st breath must cross it.
13. One route is left for the 1st breath: ABECFJMPSURVX to the bell.
14. Other breaths melt F's 3 layers, so the 4th and 5th breaths can't cross it.
15. Other breaths melt J's 3 layers, so the 4th and 5th breaths can't cross it.
16. Other breaths melt M's 3 layers, so the 4th breath can't cross it.
17. Other breaths melt P's 2 layers, so the 4th breath can't cross it.
18. To melt T's 1 layer, the 4th breath must cross it.
19. To melt W's 1 layer, the 4th breath must cross it.
20. With a note of 8, the 4th breath can't get to K and out again.
21. To melt K's 1 layer, the 5th breath must cross it.
22. (medium) The 4th breath goes ABDHNQTW to the bell, ABGHNQTW to the bell or ABGLNQTW to the bell. In each case, it crosses N and Q, and misses C and E.
23. Other breaths melt N's 1 layer, so the 5th breath can't cross it.
24. Other breaths melt Q's 1 layer, so the 5th breath can't cross it.
25. (hard) The 4th breath goes ABDHNQTW to the bell, ABGHNQTW to the bell or ABGLNQTW to the bell. The ice at D and G allows none of that if the 5th goes ABDGHK to hole N, so strike that route.
26. (medium) The 5th breath goes ABEGHK to hole N, ABGDHK to hole N or ABGLHK to hole N. In each case, it crosses G and H, and misses C.
27. To melt C's 4 layers, the 6th breath must cross it.
28. Other breaths melt G's 1 layer, so the 4th and 6th breaths can't cross it.
29. With a note of 4, the 6th breath can't get to L and out again.
30. With a note of 8, the 4th breath can't get to L and out again.
31. To melt L's 1 layer, the 5th breath must cross it.
32. One route is left for the 6th breath: ABEC to hole F.
33. Other breaths melt E's 4 layers, so the 5th breath can't cross it.
34. To melt H's 2 layers, the 4th breath must cross it.
35. One route is left for the 5th breath: ABGLHK to hole N.
36. To melt D's 1 layer, the 4th breath must cross it.

That leaves one route for each breath:
  1st: ABECFJMPSURVX to the bell
  2nd: ABECFJMPUVX to the bell
  3rd: ABECFJM to hole P
  4th: ABDHNQTW to the bell
  5th: ABGLHK to hole N
  6th: ABEC to hole F
  7th: A to hole B
END

"$PROGRAM" steps medium 7 --given 6th > printed
diff - printed <<'END'
No. 7 · medium · Ram's horn · 6th breath given

Given: the 6th breath goes A to hole B.

 1. To melt A's 6 layers, the 1st, 2nd, 3rd, 4th and 5th breaths must cross it.
 2. To melt B's 5 layers, the 1st, 2nd, 3rd, 4th and 5th breaths must cross it.
 3. With a note of 4, the 5th breath can't get to H, K, L, M, N, P, Q, R, S or T and out again.
 4. With a note of 6, the 4th breath can't get to Q, R, S or T and out again.
 5. With a note of 8, the 3rd breath can't get to R and out again.
 6. With a note of 8, the 2nd breath can't get to R and out again.
 7. To melt R's 1 layer, the 1st breath must cross it.
 8. With a note of 9, the 1st breath can't get to C, H, K or N and out again.
 9. One route is left for the 1st breath: ABEJLPQTR to the bell.
10. Other breaths melt T's 1 layer, so the 2nd and 3rd breaths can't cross it.
11. With a note of 8, the 2nd breath can't get to C, F, H, K, M or N and out again.
12. To melt M's 2 layers, the 3rd and 4th breaths must cross it.
13. To melt N's 2 layers, the 3rd and 4th breaths must cross it.
14. (medium) The 4th breath goes ABDGMN to hole K, ABEGMN to hole K or ABEJMN to hole K. So earlier breaths wore K through, and no later one crosses it.
15. To melt K's 1 layer, the 3rd breath must cross it.
16. (medium) The 4th breath goes ABDGMN to hole K, ABEGMN to hole K or ABEJMN to hole K. In each case, it misses C, F, H, L and P.
17. To melt H's 1 layer, the 3rd breath must cross it.
18. (medium) The 3rd breath goes ABDFHKNM to hole G or ABDFHKNM to hole J. Either way, it crosses D and F, and misses C, E, G, J, L, P, Q and S.
19. To melt C's 1 layer, the 5th breath must cross it.
20. Other breaths melt F's 1 layer, so the 5th breath can't cross it.
21. To melt L's 2 layers, the 2nd breath must cross it.
22. To melt P's 2 layers, the 2nd breath must cross it.
23. To melt Q's 2 layers, the 2nd breath must cross it.
24. To melt S's 1 layer, the 2nd breath must cross it.
25. One route is left for the 5th breath: ABDC to hole F.
26. Other breaths melt D's 2 layers, so the 2nd and 4th breaths can't cross it.
27. To melt E's 3 layers, the 2nd and 4th breaths must cross it.
28. One route is left for the 2nd breath: ABEJLPQS to the bell.
29. To melt G's 1 layer, the 4th breath must cross it.
30. Other breaths melt J's 2 layers, so the 4th breath can't cross it.

That leaves one route for each breath:
  1st: ABEJLPQTR to the bell
  2nd: ABEJLPQS to the bell
  3rd: ABDFHKNM to hole J
  4th: ABEGMN to hole K
  5th: ABDC to hole F
  6th: A to hole B
END

"$PROGRAM" steps hard 7 --given 5th > printed
diff - printed <<'END'
No. 7 · hard · Trumpet · easy with the 5th breath given

Given: the 5th breath goes ABGLHK to hole N.

 1. To melt A's 7 layers, the 1st, 2nd, 3rd, 4th, 6th and 7th breaths must cross it.
 2. Other breaths melt G's 1 layer, so the 1st, 2nd, 3rd, 4th, 6th and 7th breaths can't cross it.
 3. Other breaths melt K's 1 layer, so the 1st, 2nd, 3rd, 4th, 6th and 7th breaths can't cross it.
 4. Other breaths melt L's 1 layer, so the 1st, 2nd, 3rd, 4th, 6th and 7th breaths can't cross it.
 5. With a note of 1, the 7th breath can't get to anything but A and out again.
 6. To melt B's 6 layers, the 1st, 2nd, 3rd, 4th and 6th breaths must cross it.
 7. With a note of 4, the 6th breath can't get to anything but A, B, C, D, E or H and out again.
 8. With a note of 8, the 4th breath can't get to R, S, U, V or X and out again.
 9. With a note of 7, the 3rd breath can't get to P, R, S, U, V, W or X and out again.
10. To melt U's 2 layers, the 1st and 2nd breaths must cross it.
11. To melt V's 2 layers, the 1st and 2nd breaths must cross it.
12. To melt X's 2 layers, the 1st and 2nd breaths must cross it.
13. One route is left for the 2nd breath: ABECFJMPUVX to the bell.
14. To melt R's 1 layer, the 1st breath must cross it.
15. To melt S's 1 layer, the 1st breath must cross it.
16. One route is left for the 1st breath: ABECFJMPSURVX to the bell.
17. Other breaths melt P's 2 layers, so the 4th breath can't cross it.
18. To melt W's 1 layer, the 4th breath must cross it.
19. With a note of 7, the 3rd breath can't get to D, H, N, Q or T and out again.
20. To melt N's 1 layer, the 4th breath must cross it.
21. To melt Q's 1 layer, the 4th breath must cross it.
22. To melt T's 1 layer, the 4th breath must cross it.
23. One route is left for the 4th breath: ABDHNQTW to the bell.
24. To melt C's 4 layers, the 3rd and 6th breaths must cross it.
25. Other breaths melt D's 1 layer, so the 6th breath can't cross it.
26. To melt E's 4 layers, the 3rd and 6th breaths must cross it.
27. To melt F's 3 layers, the 3rd breath must cross it.
28. Other breaths melt H's 2 layers, so the 6th breath can't cross it.
29. To melt J's 3 layers, the 3rd breath must cross it.
30. To melt M's 3 layers, the 3rd breath must cross it.

That leaves one route for each breath:
  1st: ABECFJMPSURVX to the bell
  2nd: ABECFJMPUVX to the bell
  3rd: ABECFJM to hole P
  4th: ABDHNQTW to the bell
  5th: ABGLHK to hole N
  6th: ABEC to hole F
  7th: A to hole B
END

"$PROGRAM" steps hard 7 --given 6th > printed
diff - printed <<'END'
No. 7 · hard · Trumpet · medium with the 6th breath given

Given: the 6th breath goes ABEC to hole F.

 1. To melt A's 7 layers, the 1st, 2nd, 3rd, 4th, 5th and 7th breaths must cross it.
 2. With a note of 1, the 7th breath can't get to anything but A and out again.
 3. To melt B's 6 layers, the 1st, 2nd, 3rd, 4th and 5th breaths must cross it.
 4. With a note of 6, the 5th breath can't get to M, P, R, S, T, U, V, W or X and out again.
 5. With a note of 8, the 4th breath can't get to R, S, U, V or X and out again.
 6. With a note of 7, the 3rd breath can't get to P, R, S, U, V, W or X and out again.
 7. To melt U's 2 layers, the 1st and 2nd breaths must cross it.
 8. To melt V's 2 layers, the 1st and 2nd breaths must cross it.
 9. To melt X's 2 layers, the 1st and 2nd breaths must cross it.
10. One route is left for the 2nd breath: ABECFJMPUVX to the bell.
11. To melt R's 1 layer, the 1st breath must cross it.
12. To melt S's 1 layer, the 1st breath must cross it.
13. One route is left for the 1st breath: ABECFJMPSURVX to the bell.
14. Other breaths melt P's 2 layers, so the 4th breath can't cross it.
15. To melt W's 1 layer, the 4th breath must cross it.
16. With a note of 7, the 3rd breath can't get to D, G, H, K, L, N, Q or T and out again.
17. To melt H's 2 layers, the 4th and 5th breaths must cross it.
18. To melt T's 1 layer, the 4th breath must cross it.
19. With a note of 8, the 4th breath can't get to K and out again.
20. To melt K's 1 layer, the 5th breath must cross it.
21. One route is left for the 3rd breath: ABECFJM to hole P.
22. Other breaths melt C's 4 layers, so the 4th and 5th breaths can't cross it.
23. Other breaths melt E's 4 layers, so the 4th and 5th breaths can't cross it.
24. Other breaths melt F's 3 layers, so the 4th and 5th breaths can't cross it.
25. Other breaths melt J's 3 layers, so the 4th and 5th breaths can't cross it.
26. Other breaths melt M's 3 layers, so the 4th breath can't cross it.
27. (medium) The 4th breath goes ABDHNQTW to the bell or ABGHNQTW to the bell. Either way, it crosses N and Q, and misses L.
28. To melt L's 1 layer, the 5th breath must cross it.
29. Other breaths melt N's 1 layer, so the 5th breath can't cross it.
30. Other breaths melt Q's 1 layer, so the 5th breath can't cross it.
31. One route is left for the 5th breath: ABGLHK to hole N.
32. To melt D's 1 layer, the 4th breath must cross it.
33. Other breaths melt G's 1 layer, so the 4th breath can't cross it.

That leaves one route for each breath:
  1st: ABECFJMPSURVX to the bell
  2nd: ABECFJMPUVX to the bell
  3rd: ABECFJM to hole P
  4th: ABDHNQTW to the bell
  5th: ABGLHK to hole N
  6th: ABEC to hole F
  7th: A to hole B
END

"$PROGRAM" steps medium 7 --given 4th > printed
diff - printed <<'END'
No. 7 · medium · Ram's horn · easy with the 4th breath given

Given: the 4th breath goes ABEGMN to hole K.

 1. To melt A's 6 layers, the 1st, 2nd, 3rd, 5th and 6th breaths must cross it.
 2. Other breaths melt G's 1 layer, so the 1st, 2nd, 3rd, 5th and 6th breaths can't cross it.
 3. With a note of 1, the 6th breath can't get to anything but A and out again.
 4. To melt B's 5 layers, the 1st, 2nd, 3rd and 5th breaths must cross it.
 5. With a note of 4, the 5th breath can't get to H, K, L, M, N, P, Q, R, S or T and out again.
 6. With a note of 8, the 3rd breath can't get to R and out again.
 7. With a note of 8, the 2nd breath can't get to R and out again.
 8. To melt R's 1 layer, the 1st breath must cross it.
 9. With a note of 9, the 1st breath can't get to C, F, H, K or N and out again.
10. With a note of 8, the 2nd breath can't get to C, F, H, K, M or N and out again.
11. To melt H's 1 layer, the 3rd breath must cross it.
12. To melt K's 1 layer, the 3rd breath must cross it.
13. To melt N's 2 layers, the 3rd breath must cross it.
14. One route is left for the 3rd breath: ABDFHKNM to hole J.
15. To melt C's 1 layer, the 5th breath must cross it.
16. Other breaths melt F's 1 layer, so the 5th breath can't cross it.
17. To melt L's 2 layers, the 1st and 2nd breaths must cross it.
18. Other breaths melt M's 2 layers, so the 1st breath can't cross it.
19. To melt P's 2 layers, the 1st and 2nd breaths must cross it.
20. To melt Q's 2 layers, the 1st and 2nd breaths must cross it.
21. One route is left for the 5th breath: ABDC to hole F.
22. Other breaths melt D's 2 layers, so the 1st and 2nd breaths can't cross it.
23. To melt E's 3 layers, the 1st and 2nd breaths must cross it.
24. To melt J's 2 layers, the 1st and 2nd breaths must cross it.
25. One route is left for the 1st breath: ABEJLPQTR to the bell.
26. To melt S's 1 layer, the 2nd breath must cross it.
27. Other breaths melt T's 1 layer, so the 2nd breath can't cross it.

That leaves one route for each breath:
  1st: ABEJLPQTR to the bell
  2nd: ABEJLPQS to the bell
  3rd: ABDFHKNM to hole J
  4th: ABEGMN to hole K
  5th: ABDC to hole F
  6th: A to hole B
END

"$PROGRAM" steps medium 7 --given 3rd > printed
diff - printed <<'END'
No. 7 · medium · Ram's horn · 3rd breath given

Given: the 3rd breath goes ABDFHKNM to hole J.

 1. To melt A's 6 layers, the 1st, 2nd, 4th, 5th and 6th breaths must cross it.
 2. Other breaths melt F's 1 layer, so the 1st, 2nd, 4th, 5th and 6th breaths can't cross it.
 3. Other breaths melt H's 1 layer, so the 1st, 2nd, 4th, 5th and 6th breaths can't cross it.
 4. Other breaths melt K's 1 layer, so the 1st, 2nd, 4th, 5th and 6th breaths can't cross it.
 5. With a note of 1, the 6th breath can't get to anything but A and out again.
 6. To melt B's 5 layers, the 1st, 2nd, 4th and 5th breaths must cross it.
 7. With a note of 4, the 5th breath can't get to L, M, N, P, Q, R, S or T and out again.
 8. With a note of 6, the 4th breath can't get to Q, R, S or T and out again.
 9. To melt Q's 2 layers, the 1st and 2nd breaths must cross it.
10. With a note of 8, the 2nd breath can't get to R and out again.
11. To melt R's 1 layer, the 1st breath must cross it.
12. With a note of 9, the 1st breath can't get to C or N and out again.
13. One route is left for the 1st breath: ABEJLPQTR to the bell.
14. To melt S's 1 layer, the 2nd breath must cross it.
15. Other breaths melt T's 1 layer, so the 2nd breath can't cross it.
16. With a note of 8, the 2nd breath can't get to C, M or N and out again.
17. To melt M's 2 layers, the 4th breath must cross it.
18. To melt N's 2 layers, the 4th breath must cross it.
19. One route is left for the 2nd breath: ABEJLPQS to the bell.
20. Other breaths melt J's 2 layers, so the 4th and 5th breaths can't cross it.
21. Other breaths melt L's 2 layers, so the 4th breath can't cross it.
22. Other breaths melt P's 2 layers, so the 4th breath can't cross it.
23. (medium) The 4th breath goes ABDGMN to hole K or ABEGMN to hole K. Either way, it crosses G, and misses C.
24. To melt C's 1 layer, the 5th breath must cross it.
25. Other breaths melt G's 1 layer, so the 5th breath can't cross it.
26. One route is left for the 5th breath: ABDC to hole F.
27. Other breaths melt D's 2 layers, so the 4th breath can't cross it.
28. To melt E's 3 layers, the 4th breath must cross it.

That leaves one route for each breath:
  1st: ABEJLPQTR to the bell
  2nd: ABEJLPQS to the bell
  3rd: ABDFHKNM to hole J
  4th: ABEGMN to hole K
  5th: ABDC to hole F
  6th: A to hole B
END

# The sheet names the route as the usual answer sheet does.
"$PROGRAM" puzzle medium 7 --given 3rd > printed
grep -q '>No. 7 · medium · Ram.*s horn · 3rd breath given<' printed
grep -q '>3rd: ABDFHKNM to hole J<' printed
"$PROGRAM" answer medium 7 | grep -q '>3rd: ABDFHKNM to hole J<'

"$PROGRAM" puzzle medium 7 --given 5th -o p.svg > printed
test ! -s printed
grep -q '>5th: ABDC to hole F<' p.svg

# Where the given breath leaves an easier puzzle, the sheet says which grade is left.
"$PROGRAM" puzzle hard 7 --given 5th -o p.svg > printed
test ! -s printed
grep -q '>No. 7 · hard · Trumpet · easy with the 5th breath given<' p.svg

# A refusal leaves a sheet that's already there alone.
cp p.svg before.svg
code=0
"$PROGRAM" puzzle medium 7 --given 7th -o p.svg > printed 2> said || code=$?
test "$code" -eq 2
test ! -s printed
cmp p.svg before.svg
test "$(cat said)" = "trumpet: can't give 7th: this puzzle's breaths are written 1st to 6th"

# The largest number works too, with the last breath of the longest solo.
"$PROGRAM" puzzle hard 9223372036854775807 --given 7th | grep -q '7th breath given<'
"$PROGRAM" steps hard 9223372036854775807 --given 7th | grep -q '^Given: the 7th breath goes'
