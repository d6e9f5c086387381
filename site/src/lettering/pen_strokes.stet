// The grocer's hand. It has only the characters that his bills need.

// Returns a character's width and the path of the nib. The line is at 0, and a small letter is 10
// high.
pub table strokes(character: Char) -> (F64, Text) {
  'a'  => (12, "M8-9Q2-12 .5-5Q0 1 4 0Q7-2 8-10Q6 3 12-3")
  'b'  => (11, "M0-4Q8-18 4-21Q1-20 1.5-2Q4 2 8-2Q10-9 6-10Q3-9 2-6")
  'c'  => (9, "M7-8Q6-11 3-9.5Q-1-5 1.5-1Q5 1.5 9-3")
  'd'  => (12, "M8-9Q2-12 .5-5Q0 1 4 0Q8-2 9-21Q5 5 12-3")
  'e'  => (9, "M0-3Q8-6 6.5-9.5Q3-12 1-5Q1 3 9-3")
  'f'  => (8, "M0-6Q9-18 5.5-21Q2-21 1.5 9M-1-8Q4-7 8-9")
  'g'  => (11, "M8-9Q2-12 .5-5Q0 1 4 0Q7-2 8-10Q8 10 3 10Q-2 7 11-3")
  'h'  => (13, "M0-4Q8-18 4-21Q1-20 1.5 0Q4-11 8-10Q10-9 9-3Q9 2 13-3")
  'i'  => (6, "M0-3L2.5-10Q0 3 6-3M3-15v.4")
  'j'  => (7, "M0-3L3-10Q3 10-1 10Q-5 7 7-3M3.5-15v.4")
  'k'  => (12, "M0-4Q8-18 4-21Q1-20 1.5 0M9-11Q6-6 2-5Q8 3 12-3")
  'l'  => (7, "M0-3Q8-17 4.5-21Q1-20 2-4Q3 2 7-3")
  'm'  => (18, "M0-8L2-10L1.5 0Q4-11 7-10Q9-9 8 0Q10-11 13-10Q15-9 14-3Q14 2 18-3")
  'n'  => (13, "M0-8L2-10L1.5 0Q4-11 8-10Q10-9 9-3Q9 2 13-3")
  'o'  => (11, "M5-10Q0-9 .5-3Q3 2 7-2Q10-9 5-10Q5-6 11-8")
  'p'  => (11, "M0-3L2-11L1 10M2-6Q6-13 9-8Q10 0 2-.5")
  'q'  => (11, "M8-9Q2-12 .5-5Q0 1 4 0Q7-2 8-10L7 10L11 6")
  'r'  => (9, "M0-8L2-10L1.5 0Q3-12 6-10Q7-8 9-9")
  's'  => (9, "M7-9Q3-12 2-8Q2-6 5-4.5Q8-1 4 0Q1 .5 0-2")
  't'  => (8, "M3.5-17Q0 5 8-3M-1-10L8-11")
  'u'  => (13, "M0-3L2-10Q0 1 4 0Q8-2 9-10Q7 3 13-3")
  'v'  => (11, "M0-9Q2-11 3.5 0Q8-5 8-10Q8-7 11-8")
  'w'  => (16, "M1-10Q0 1 3.5 0Q6-2 7-9Q6 1 10 0Q14-3 13-10Q13-7 16-8")
  'x'  => (10, "M0-9Q3-11 5-5T10-2M9-10L1 0")
  'y'  => (12, "M2-10Q0 1 4 0Q8-2 9-10Q8 10 3 10Q-1 7 12-3")
  'z'  => (10, "M1-10H8L0 0Q5-1 9 0")
  'M'  => (22, "M-1-1Q2 1 5-19L9-3L17-19Q15 1 20-1")
  'P'  => (12, "M5-18L3 0M0-16Q10-23 13-16Q13-8 5-9")
  '0'  => (12, "M6-17Q0-16 1-4Q4 4 9-4Q12-17 5-16")
  '1'  => (8, "M1-13L5-17L4 0")
  '2'  => (12, "M1-13Q5-20 9-15Q10-9 0 0Q5-2 10 0")
  '3'  => (12, "M1-15Q8-19 9-14Q8-10 4-9Q11-9 9-3Q5 3 0-2")
  '4'  => (12, "M5-17L0-5H11M8-12L7 1")
  '5'  => (12, "M10-17H3L2-9Q10-12 9-4Q6 3 0-2")
  '6'  => (12, "M8-17Q0-13 1-3Q4 3 9-3Q11-12 1-6")
  '7'  => (11, "M0-16Q6-16 10-17Q5-9 3 1")
  '8'  => (12, "M9-15Q4-20 2-14Q2-11 7-7Q11-1 4 0Q-2-2 4-8Q8-11 9-15")
  '9'  => (12, "M9-15Q3-20 1-12Q2-4 9-13L9.5-16L7 1")
  '-'  => (10, "M1-7L9-7.5")
  '&'  => (16, "M14 0Q3-10 4-15Q7-20 9-15Q9-12 3-8Q-2-2 4 0Q10 0 13-9")
  '\'' => (5, "M2-19Q3-16 1-13")
  ' '  => (9, "")
  else => panic("the grocer can't write this character")
}
