// Why the codes at the end of a choice can't be mistaken for another choice's.
part of wording

proof fn codes_read_back(a: [u8], from_a: [u8], to_a: [u8], b: [u8], from_b: [u8], to_b: [u8]) {
  require not (from_a.has(' ') or to_a.has(' ') or from_b.has(' ') or to_b.has(' '))
  require a + " [" + from_a + " to " + to_a + "]" == b + " [" + from_b + " to " + to_b + "]"
  claim from_a == from_b and to_a == to_b
}
