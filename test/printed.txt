easy 1, Goat horn, 8 9 7 5 3
             1 )
> 5       1 1 )
   5 5   1     )
      4 1   1 )
     1 2 2 2

easy 2, Short lur, 8 7 6 4 1
          1 1 )
     2 2 1   )
> 5 4     1 1 )
     2 2 1   )
        2 1   )

easy 3, Bugle, 9 8 5 6 3
           1   )
> 5 4 4   2 2 )
   1   3 2   2 )
    1 1 1
       1 1

easy 4, Ram's horn, 9 8 5 3 1
            1 1 )
 > 5     1 1   )
    4 1 1       )
   1 2       1 )
      2   1 1
     1 1 1

easy 5, Long lur, 10 5 6 4 1
              1 )
       1     1 )
> 5 4 3 2 2 1 1 )
     1 1     1 )
      1 1       )

easy 6, Cornet, 8 9 7 6 3
         1 1 1 )
> 5 4 4   3 1 )
   1   3 3   1 )
    1 1     1 )
     1 1

easy 7, Goat horn, 10 8 7 6 3
             2 )
> 5     1 1 2 )
   5 4 4   1 1 )
    1   3 1   )
       1 1 1

easy 8, Short lur, 7 9 5 6 3
        1     )
     1 1 1   )
> 5 5   1   2 )
     4 3 1 2 )
        1 1 1 )

easy 9, Bugle, 10 6 6 4 1
           1 1 )
> 5   1     1 )
   4 3 2 2 1 1 )
    1   1
     1 1 1

easy 10, Ram's horn, 10 7 5 6 3
                )
 > 5           )
    5 1       1 )
   1 3 1   1 1 )
      4   1
     1 3 2 1

easy 11, Long lur, 10 5 6 4 1
                )
     1 1       )
> 5   1 1     1 )
   4 4 2 1   1 )
      1   1 1 1 )

easy 12, Cornet, 10 8 6 4 1
               )
> 5 4 2 2 1   )
     2 1 2   1 )
    2 2     1 )
       2 1 1

easy 13, Goat horn, 10 7 6 4 1
             1 )
> 5         1 )
   4 3 3     1 )
    1   3 2 1 )
     1 1   1

easy 14, Short lur, 9 7 5 6 3
        1   2 )
     2 2 1 2 )
> 5 5     1 1 )
     3 2 1   )
        1 1   )

easy 15, Bugle, 7 9 5 6 3
         1 1 1 )
> 5 4 4   1   )
   1   3 2 1 1 )
    1 1 1
       1 1

easy 16, Ram's horn, 10 8 6 6 3
            1 1 )
 > 5     1 1   )
    5 2 1     1 )
   1 2 1     1 )
      3     1
     2 2 1 1

easy 17, Long lur, 10 7 4 5 2
                )
     1 1     2 )
> 5 4 3 1 1 2   )
   1   2     1 )
      1 1 1 1   )

easy 18, Cornet, 10 9 7 6 3
       1 1 1 1 )
> 5 4 2       )
   3   1       )
    3   3 2 1 )
     2 3   2

easy 19, Goat horn, 7 9 6 6 3
             1 )
> 5     1 1 1 )
   5 4 4       )
    2   3 1 1 )
       1 1

easy 20, Short lur, 7 9 6 6 3
        1 1   )
       2 1   )
> 5 5 4 3   2 )
     1   2 2 )
          1 1 )

easy 21, Bugle, 9 8 6 4 1
           1 1 )
> 5 4 1   1   )
     4   1 1 1 )
      3 2 1
     1 1

easy 22, Ram's horn, 9 8 5 6 3
              2 )
 > 5     1 1 2 )
    5 1 1   1   )
   1 3 2 1 1   )
      1 1
     1 1

easy 23, Long lur, 10 9 4 5 2
                )
     1         )
> 5 4 4 1 2 2 2 )
   1   2 1   2 )
        1     2 )

easy 24, Cornet, 8 9 6 6 3
           2   )
> 5 3 3   1 2 )
   2   3 2 1 1 )
    2 2 1     )
       2

easy 25, Goat horn, 10 7 7 4 3
               )
> 5       1 1 )
   5 2   1   1 )
    4   2 1   )
     3 3 1 1

easy 26, Short lur, 10 8 5 3 1
        1     )
     2 2 1   )
> 5 4 1 1 2 2 )
     1     2 )
          2 1 )

easy 27, Bugle, 10 7 6 4 1
             2 )
> 5 4 1 1 1 2 )
     3     1   )
    1 2   1
       2 2

easy 28, Ram's horn, 9 8 6 3 1
            1   )
 > 5     1 1 1 )
    4 1 1       )
   2 2       1 )
      2     1
     1 1 1 1

easy 29, Long lur, 8 7 5 6 3
              1 )
     4 3 2 2 1 )
> 5 5   1   1   )
     1 1       )
      1 1       )

easy 30, Cornet, 9 8 6 4 1
       1     2 )
> 5 4 2 1   2 )
     2   1 2   )
      2 1 1   )
     1 1

easy 9223372036854775807, Goat horn, 10 5 6 4 1
             1 )
> 5     1   1 )
   4 2 3 2   1 )
    2 1   1 1 )
     1

medium 1, Ram's horn, 11 7 8 6 3 1
            1 1 )
 > 6       2 2 )
    5 3 1 2   2 )
   1 1 2 1     )
      2 1
     2 1

medium 2, Long lur, 12 10 8 6 5 2
            1 1 )
     3 2 2 1   )
> 6 5 3   1   2 )
   3   3     2 )
        3 2 2 1 )

medium 3, Cornet, 12 11 8 7 6 3
       1 1   4 )
> 6 3 3 1 2 4 )
   3   1   1 2 )
    3 3 2 2 1 )
       3   1

medium 4, Trumpet, 12 8 8 7 5 2
        1 1     )
     1 1 1     )
> 6 5 4 1     1 )
   1   4 2   1 )
      3     1 1 )
       3 2 2

medium 5, Post horn, 9 7 8 6 4 1
       1
    1 1 1   1 1 )
     3 1   1   )
> 6 5 2 1 1   1 )
     2 2 1   1 )
          1 1   )

medium 6, Ox horn, 11 10 8 5 4 1
          1 1 1 )
 > 6   1 1     )
    5 1     1 1 )
   3 1 1   1   )
    3     1 1 1 )
     3 2 2 1

medium 7, Ram's horn, 9 8 8 6 4 1
              1 )
 > 6     2 2 2 )
    5 3 2     1 )
     2 1 2   1 )
    1 1 1 2
       1

medium 8, Long lur, 11 10 7 8 6 3
          2 1   )
     2   2   1 )
> 6 3 2 3   1   )
   3 3 1 3   1 )
      2 4 4   1 )

medium 9, Cornet, 11 11 7 8 5 3
         3 1   )
> 6 1 1   3 2 )
   5 5   2   2 )
    1 4 4 2 1 )
     1   1

medium 10, Trumpet, 10 9 8 7 6 3
            1 1 )
     1     1   )
> 6 5 2 3   1   )
   1 2   4 3 2 )
    1 2 2     2 )
     1 1 1

medium 11, Post horn, 10 10 8 5 4 1
     2 1 2 2
    2   1 1 2   )
     2 2 1     )
> 6 5 2   1 1 1 )
     1 1     1 )
              1 )

medium 12, Ox horn, 11 7 5 5 4 1
                )
 > 6   1       )
    5 2 1     1 )
   1 2 2 1   1 )
    1 1     1 1 )
     1 2 2 1

medium 75, Cornet, 9 10 6 5 4 1
       1 1   1 )
> 6 5 2 2   1 )
     3 1   1 1 )
    1 2   1 1 )
       2 2 1

medium 9223372036854775807, Ram's horn, 11 8 7 5 6 3
            3   )
 > 6     1 3 1 )
    6 4 1 2   1 )
   1 1 3 2   1 )
      1 1
     1 1

hard 1, Trumpet, 10 12 7 6 6 4 1
      1         )
     1 1 2   2 )
> 7 6 1 2     2 )
     4 2 1   2 )
    1 1   2 2 1 )
     1 2 2

hard 2, Post horn, 12 10 7 8 6 4 1
     2 2 2 1
    3       3   )
     3 1     3 )
> 7 6 2 1 1 1 1 )
     2 2 2 1 1 )
          1     )

hard 3, Ox horn, 11 12 9 5 6 4 1
          2 2 1 )
 > 7   3 3   2 )
    6 3   2   2 )
   2 1 1 2   2 )
    2 1 1     2 )
     1

hard 4, Trumpet, 10 12 8 7 6 6 3
        4 3 1 1 )
     4 5   2   )
> 7 4   2   2 1 )
   3 3 2     2 )
      1 1   1 2 )
       1

hard 5, Post horn, 10 9 8 7 6 5 3
     2
    1 2       2 )
   3 2 1     2 )
> 7 5   1   1 1 )
     4 3 4 3 2 )
          1   1 )

hard 6, Ox horn, 12 9 10 8 5 6 3
              1 )
 > 7 4 1 1   1 )
    6 1 1   1   )
   6   1   1   )
    5     2 1 1 )
     4 4 3 1

hard 7, Trumpet, 13 11 7 8 6 4 1
        1   1 1 )
     1 2 1 1   )
> 7 6 1 1     2 )
     4     1 2 )
    4   3 2 2   )
     3 3   1

hard 9223372036854775807, Trumpet, 10 9 8 6 7 5 2
      2 2 2   2 )
       3   2 2 )
> 7 6 6         )
   2   3 1 1   )
      1 1   1 1 )
       1 1
