// A spurred circus alphabet, cut for this poster so that it looks the same on every machine.

// These are the parts that several letters share: a straight left side, a round one, and O's hole.
const stem = "H0V80H6V56L0 50L6 44V20H0Z"
const bowl = "Q5 100 5 74V56L0 50L5 44V26Q5 0 27 0Z"
const counter = "M29 20Q21 20 21 29V71Q21 80 29 80T37 71V29Q37 20 29 20Z"

// Returns a capital's width and its outline, which is 100 high.
pub table block(letter: Char) -> (F64, Text) {
  'A'  => (62, "M13 0H49V20H43L56 80H62V100H35V80H40L38 68H22L20 80H26V100H0V80H6L19 20H13ZM30 30L25 55H35Z")
  'B'  => (57, "M0 0H32Q54 0 54 24V30Q54 44 44 49Q57 53 57 68V76Q57 100 34 100{stem}M22 20V43H29Q38 43 38 34V29Q38 20 29 20ZM22 56V80H31Q40 80 40 71V65Q40 56 31 56Z")
  'C'  => (54, "M27 0Q38 0 44 7L48 0H54V38H39V29Q39 20 30 20T21 29V71Q21 80 30 80T39 71V62H54V74Q54 100 29 100{bowl}")
  'D'  => (60, "M0 0H30Q55 0 55 26V44L60 50L55 56V74Q55 100 30 100{stem}M22 20V80H29Q39 80 39 70V30Q39 20 29 20Z")
  'E'  => (52, "M0 0H52V35H41V20H22V43H37V57H22V80H41V65H52V100{stem}")
  'F'  => (51, "M0 0H51V35H40V20H22V44H37V58H22V80H32V100{stem}")
  'G'  => (58, "M27 0Q38 0 44 7L48 0H54V35H39V29Q39 20 30 20T21 29V71Q21 80 30 80T39 71V63H31V48H58V63H54V100H48L44 93Q38 100 27 100{bowl}")
  'H'  => (60, "M0 0H27V20H22V43H38V20H33V0H60V20H54V44L60 50L54 56V80H60V100H33V80H38V57H22V80H27V100{stem}")
  'I'  => (28, "M0 0H28V20H22V44L28 50L22 56V80H28V100{stem}")
  'J'  => (52, "M20 0H52V20H46V44L52 50L46 56V76Q46 100 23 100T0 76V60H15V72Q15 80 22 80T30 72V20H20Z")
  'K'  => (62, "M0 0H27V20H22V44L39 20H34V0H61V20H54L39 43L56 80H62V100H34V80H39L29 56L22 65V80H27V100{stem}")
  'L'  => (50, "M0 0H30V20H22V80H39V62H50V100{stem}")
  'M'  => (80, "M0 0H29L40 48L51 0H80V20H74V44L80 50L74 56V80H80V100H53V80H58V30L45 84H35L20 30V80H27V100{stem}")
  'N'  => (62, "M0 0H24L42 54V20H35V0H62V20H56V44L62 50L56 56V100H40L20 42V80H27V100{stem}")
  'O'  => (58, "M29 0Q53 0 53 26V44L58 50L53 56V74Q53 100 29 100{bowl}{counter}")
  'P'  => (55, "M0 0H31Q55 0 55 24V38Q55 62 31 62H22V80H32V100{stem}M22 20V48H30Q39 48 39 39V29Q39 20 30 20Z")
  'Q'  => (58, "M29 0Q53 0 53 26V44L58 50L53 56V74Q53 88 46 94Q50 97 58 96V108Q36 112 29 100{bowl}{counter}")
  'R'  => (60, "M0 0H31Q54 0 54 24V31Q54 46 44 51Q54 55 54 68V80H60V100H48Q38 100 38 88V68Q38 58 29 58H22V80H28V100{stem}M22 20V45H29Q38 45 38 36V29Q38 20 29 20Z")
  'S'  => (50, "M22 0Q33 0 39 7L43 0H49V34H35V29Q35 20 26 20T17 28Q17 35 28 41Q50 52 50 73Q50 100 28 100Q17 100 11 93L7 100H1V64H15V70Q15 80 25 80Q34 80 34 72T22 58Q0 47 0 27Q0 0 22 0Z")
  'T'  => (56, "M0 0H56V36H46V20H36V44L42 50L36 56V80H44V100H12V80H20V56L14 50L20 44V20H10V36H0Z")
  'U'  => (60, "M0 0H27V20H22V71Q22 80 30 80T38 71V20H33V0H60V20H54V44L60 50L54 56V74Q54 100 30 100T6 74V56L0 50L6 44V20H0Z")
  'V'  => (62, "M0 0H28V20H23L32 68L41 20H35V0H62V20H56L39 100H23L6 20H0Z")
  'W'  => (88, "M0 0H26V20H21L28 62L37 0H52L61 62L68 20H62V0H88V20H82L69 100H53L44 42L35 100H19L5 20H0Z")
  'X'  => (60, "M0 0H27V20H24L31 35L38 20H34V0H59V20H53L39 49L54 80H60V100H33V80H36L29 64L21 80H26V100H0V80H6L21 50L6 20H0Z")
  'Y'  => (60, "M0 0H27V20H23L31 42L39 20H34V0H60V20H54L38 58V80H46V100H14V80H22V58L6 20H0Z")
  'Z'  => (50, "M1 0H50V20L19 80H39V64H50V100H0V80L31 20H12V35H1Z")
  '0'  => (58, "M29 0Q53 0 53 26V44L58 50L53 56V74Q53 100 29 100{bowl}{counter}")
  '1'  => (38, "M0 13Q12 10 16 0H28V44L34 50L28 56V80H38V100H1V80H11V56L5 50L11 44V28H0Z")
  '2'  => (50, "M1 37V24Q1 0 25 0T49 26Q49 42 34 56Q20 69 19 80H38V67H50V100H0V84Q0 66 18 49Q32 36 32 28Q32 20 24 20T16 29V37Z")
  '3'  => (50, "M1 32V23Q1 0 25 0T48 24V29Q48 43 38 48Q50 53 50 67V75Q50 100 25 100T0 76V65H15V71Q15 80 24 80T33 71V65Q33 56 19 56V42Q32 42 32 33V28Q32 20 24 20T16 28V32Z")
  '4'  => (56, "M26 0H47V55H56V70H47V80H54V100H22V80H31V70H0V55ZM31 24L15 55H31Z")
  '5'  => (50, "M3 0H47V20H17V37Q22 33 29 33Q50 33 50 58V75Q50 100 25 100T0 76V67H15V71Q15 80 24 80T33 71V59Q33 49 25 49Q18 49 17 56H3Z")
  '6'  => (50, "M25 0Q48 0 48 22V29H33Q33 19 25 19T16 29V43Q22 38 30 38Q50 38 50 61V75Q50 100 25 100T0 74V26Q0 0 25 0ZM25 54Q16 54 16 63V72Q16 81 25 81T34 72V63Q34 54 25 54Z")
  '7'  => (48, "M0 0H48V20Q31 50 30 80H38V100H5V80H12Q14 48 32 20H12V35H0Z")
  '8'  => (50, "M25 0Q48 0 48 24V29Q48 43 39 48Q50 53 50 67V75Q50 100 25 100T0 75V67Q0 53 11 48Q2 43 2 29V24Q2 0 25 0ZM17 33Q17 42 25 42T33 33V28Q33 19 25 19T17 28ZM16 72Q16 81 25 81T34 72V65Q34 56 25 56T16 65Z")
  '9'  => (50, "M25 100Q2 100 2 78V71H17Q17 81 25 81T34 71V57Q28 62 20 62Q0 62 0 39V25Q0 0 25 0T50 26V74Q50 100 25 100ZM25 46Q34 46 34 37V28Q34 19 25 19T16 28V37Q16 46 25 46Z")
  '£'  => (58, "M33 0Q56 0 56 23V34H41V28Q41 19 34 19T26 28V45H40V58H26Q26 73 20 80H46V68H58V100H0V80Q10 76 10 58H1V45H10V25Q10 0 33 0Z")
  '!'  => (22, "M0 0H22V20L16 68H6L0 20ZM11 75L23 88L11 101L-1 88Z")
  '&'  => (68, "M28 0Q48 0 48 21Q48 35 36 45L46 61Q48 57 48 54H43V40H68V54H62Q61 66 55 75L59 80H68V100H52L45 90Q37 100 25 100Q0 100 0 74Q0 57 15 45Q8 34 8 22Q8 0 28 0ZM28 15Q22 15 22 22Q22 27 27 33Q34 28 34 21Q34 15 28 15ZM23 58Q16 65 16 72Q16 82 26 82Q32 82 36 77Z")
  '-'  => (30, "M0 42H30V60H0Z")
  '\'' => (19, "M0 0H19V20L10 38H1L7 20H0Z")
  ' '  => (20, "")
  else => panic("the alphabet has no block for this letter")
}
