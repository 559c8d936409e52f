# Solo for Melting Trumpet

Printable logic puzzles in which you trace each breath of a solo through a trumpet of ice.
