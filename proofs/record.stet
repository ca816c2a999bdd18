part of record

// Reading undoes packing, for any record that fits in a window.
internal proof fn reads_back(sections: [Section]) {
  require packed(sections).size <= 0xffff
  decreases sections.size

  claim is_well_formed(packed(sections))
  claim unpacked(packed(sections)) == sections.map(section => (section.tag, section.bytes))

  if sections.size > 0 {
    first = sections[0]
    prove sections == [first] + sections[1..]
    packed_from_front(sections)
    prove leading_size(packed(sections)) == first.packed().size
    prove packed(sections)[first.packed().size..] == packed(sections[1..])
    prove packed(sections)[3..first.packed().size] == first.bytes
    reads_back(sections[1..])
  }
}

proof fn packed_from_front(sections: [Section]) {
  require sections.size > 0
  decreases sections.size

  claim packed(sections) == sections[0].packed() + packed(sections[1..])

  if sections.size > 1 { packed_from_front(sections[..sections.size - 1]) }
}
