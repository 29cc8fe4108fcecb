// Capitals made of pen strokes, in the notation of curves.stet. Each is 4 wide and 6 tall.

pub table glyph(letter: Char) -> Str? {
  'A'         => "M0,6 L2,0 L4,6 M0.7,4.1 L3.3,4.1"
  'B'         => "M0.2,2.8 L1.8,2.8 C4.2,2.8,4.2,0,1.8,0 L0.2,0 L0.2,6 L2,6 C4.6,6,4.6,2.8,1.8,2.8"
  'C'         => "M3.8,0.8 C2.4,-0.8,0,0.2,0,3 C0,5.8,2.4,6.8,3.8,5.2"
  'D'         => "M0.2,0 L0.2,6 L1.3,6 C4.9,6,4.9,0,1.3,0 L0.2,0"
  'E'         => "M3.7,0 L0.3,0 L0.3,6 L3.7,6 M0.3,3 L3,3"
  'F'         => "M3.7,0 L0.4,0 L0.4,6 M0.4,3 L3,3"
  'G'         => "M3.7,0.7 C2.3,-0.7,0,0.2,0,3 C0,7,4,6.9,4,3.4 L2.3,3.4"
  'H'         => "M0.1,0 L0.1,6 M3.9,0 L3.9,6 M0.1,3 L3.9,3"
  'I'         => "M0.7,0 L3.3,0 M2,0 L2,6 M0.7,6 L3.3,6"
  'J'         => "M3.5,0 L3.5,4.2 C3.5,6.6,0.3,6.6,0.3,4.4"
  'K'         => "M0.3,0 L0.3,6 M3.7,0 L0.5,3 L3.9,6"
  'L'         => "M0.4,0 L0.4,6 L3.8,6"
  'M'         => "M-0.1,6 L0,0 L2,4 L4,0 L4.1,6"
  'N'         => "M0.1,6 L0.1,0 L3.9,6 L3.9,0"
  'O'         => "O2,3,2.1,3"
  'P'         => "M0.3,6 L0.3,0 L2,0 C4.5,0,4.5,3.4,2,3.4 L0.3,3.4"
  'Q'         => "O2,3,2.1,3 M2.4,4.3 L4.1,6.3"
  'R'         => "M0.3,6 L0.3,0 L2,0 C4.4,0,4.4,3.3,2,3.3 L0.3,3.3 M2,3.3 L3.9,6"
  'S'         => "M3.6,0.6 C0.8,-1.3,-1.4,2,2,2.9 C5.6,3.9,3.2,7.4,0.2,5.3"
  'T'         => "M0,0 L4,0 M2,0 L2,6"
  'U'         => "M0.1,0 L0.1,4 C0.1,6.7,3.9,6.7,3.9,4 L3.9,0"
  'V'         => "M0,0 L2,6 L4,0"
  'W'         => "M-0.2,0 L0.7,6 L2,2.2 L3.3,6 L4.2,0"
  'X'         => "M0.1,0 L3.9,6 M3.9,0 L0.1,6"
  'Y'         => "M0,0 L2,3.3 L4,0 M2,3.3 L2,6"
  'Z'         => "M0.2,0 L3.8,0 L0.2,6 L3.8,6"
  '0'         => "O2,3,1.7,3"
  '1'         => "M0.8,1.3 L2.4,0 L2.4,6"
  '2'         => "M0.3,1.3 C0.8,-0.8,4.9,-0.3,3.2,2.7 L0.3,6 L3.8,6"
  '3'         => "M0.4,0.6 C3.6,-1.4,5,2.8,1.7,2.8 C5.4,2.8,3.8,7.6,0.2,5.3"
  '4'         => "M3,6 L3,0 L0,4.3 L4,4.3"
  '5'         => "M3.5,0 L0.7,0 L0.4,2.8 C5,0.8,4.8,7.9,0.2,5.5"
  '6'         => "M3.1,0 Q0.2,0.6,0.2,4.2 O2,4.2,1.8,1.8"
  '7'         => "M0.2,0 L3.8,0 L1.4,6"
  '8'         => "O2,1.4,1.5,1.4 O2,4.4,1.8,1.6"
  '9'         => "O2,1.8,1.8,1.8 M3.8,1.8 Q3.8,5.4,0.9,6"
  '!'         => "M2,0 L2,3.9 M2,6"
  '?'         => "M0.4,1.2 C0.8,-0.8,4.8,-0.3,3.2,2.2 Q2,3.1,2,4 M2,6"
  '.'         => "M1,6"
  ','         => "M1.2,5.6 L0.7,6.9"
  '\'' or '’' => "M2.2,0 L1.8,1.6"
  '-'         => "M0.7,3.2 L3.3,3.2"
  '+'         => "M0.4,3 L3.6,3 M2,1.4 L2,4.6"
  '='         => "M0.5,2 L3.5,2 M0.5,4 L3.5,4"
  '*' or '♥'  => "M2,5.8 C-2.4,1.8,1,-1.2,2,1.8 C3,-1.2,6.4,1.8,2,5.8"
  else        => none
}
