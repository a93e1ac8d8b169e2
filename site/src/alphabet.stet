// A joined-up alphabet. A letter is the points "x,y" that the pen passes through, and a "!" marks
// one where it stops and changes direction. Small letters are 10 high, and each ends heading right.
pub table shape_of(letter: Char) -> Str? {
  'a'  => "0,4 3,9 7,10.5 10,9! 6,9.5 2.5,5 3.5,0.3 7,2 10.5,9! 10,3 12,0"
  'b'  => "1,4 5,13 6,20 4,22 2,18 1.5,6 4,0 8,3 8,10! 10,7.5 12,7.5"
  'c'  => "0,4 3,9 7,10.5 9.5,8.5! 6,9.5 2.7,5.5 3.5,1 7.5,0"
  'd'  => "0,4 3,9 7,10.5 10,9! 6,9.5 2.5,5 3.5,0.3 7,2 10,10 11.5,21! 10.3,10 10.3,3 12.5,0"
  'e'  => "1,2 5.5,6 6,9.3 3.5,10 1.3,6 2.5,1.3 6,0"
  'f'  => "1,4 5,13 6,20 4,22 2,18 1.5,4 1.5,-8 3.5,-12 5.5,-8 4.5,-3 1.5,1! 5,0 7,0.3"
  'g'  => "0,4 3,9 7,10.5 10,9! 6,9.5 2.5,5 3.5,0.3 7,2 10.5,9! 10,-2 8.5,-10 5.5,-12 4.5,-8.5 8,-3.5 12,-0.5"
  'h'  => "1,4 5,13 6,20 4,22 2.2,18 1.5,8 1.5,0! 3.5,6.5 7,10 9,7.5 9,2.5 11,0"
  'i'  => "0.5,3.5 3,10! 2.5,3 4.5,0"
  'j'  => "1,3.5 4,10! 3.5,-2 2,-10 -1,-12 -2,-8.5 1.5,-3.5 5.5,-0.5"
  'k'  => "1,4 5,13 6,20 4,22 2.2,18 1.5,8 1.5,0! 3,6.5 6.5,10 9,8 7,5.3 3.5,5! 6.5,3.5 8.5,0.8 11,0"
  'l'  => "1,4 5,13 6,20 4,22 2,18 1.7,7 3,1.5 5.5,0"
  'm'  => "0,6 2.5,10 4.5,7.5 4,0! 6,7 9,10 11,7.5 10.5,0! 12.5,7 15.5,10 17.5,7.5 17.3,2.5 19.5,0"
  'n'  => "0,6 2.5,10 4.5,7.5 4,0! 6,7 9,10 11,7.5 10.8,2.5 13,0"
  'o'  => "0,4.5 3,9 7,10.3! 3.5,8 2,3.5 5,0 8.7,3 9,8 7,10.3! 8.5,7.7 12,7.5"
  'p'  => "0.5,4 3,11! 2.3,0 1.5,-12! 2.3,-1 4,6.5 7.5,10 10,6.5 8,1.5 4,0.3! 8,-0.3 11,0.3"
  'q'  => "0,4 3,9 7,10.5 10,9! 6,9.5 2.5,5 3.5,0.3 7,2 10.5,9! 9.3,0 9,-8.5 11,-12 13,-8.5 12,-3.5 9.5,0.5! 12,0 14,0.3"
  'r'  => "0.5,4.5 2.5,11.5! 4.5,9.5 8,9.5! 6.8,3.5 9,0"
  's'  => "1,4.5 4,11! 5.5,7.5 7.5,3.5 5.5,0.3 1.5,1! 5,-0.3 9,0.3"
  't'  => "1,6 4,19! 3.3,13! -1,13! 8,13.5! 3.3,13! 2.7,4 5.5,0"
  'u'  => "0.5,3.5 3,10! 2.3,3.5 4.3,0 7.5,2.5 10,10! 9.5,3 11.5,0"
  'v'  => "0,6 2,10 3.8,7.5 4.3,2.5 6.3,0 9,3.5 9.5,10! 11.3,7.7 13,7.5"
  'w'  => "0.5,3.5 3,10! 2.3,3.5 4.3,0 7,2.5 9,9! 8.7,3 11,0 14,3.5 14.5,10! 16.3,7.7 18,7.5"
  'x'  => "0,7 2.5,10 5,7 6,2.5 9,0! 6.3,2 5.5,5! 10,10! 1.5,0! 6,-1 11,0"
  'y'  => "0.5,3.5 3,10! 2.3,3.5 4.3,0 7.5,2.5 10,10! 9.5,-2 8,-10 5,-12 4,-8.5 7.5,-3.5 11.5,-0.5"
  'z'  => "0,6 3.5,10 7,8 6,3.5 2.5,1! 6,0.5 7.5,-4 5.5,-10.5 2.5,-12 2,-8 6,-3 10,-0.3"
  else => none
}
