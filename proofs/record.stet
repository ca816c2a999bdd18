part of record

// Reading undoes packing, for any record that fits in a window.
internal proof fn reads_back(sections: [Section]) {
  require packed(sections).size <= 0xffff
  decreases sections.size

  claim is_well_formed(packed(sections))
  claim unpacked(packed(sections)) == sections.map(section => (section.tag, section.bytes))

  if sections.size > 0 {
    packed_from_front(sections)
    reads_back(sections[1..])
  }
}

proof fn packed_from_front(sections: [Section]) {
  require sections.size > 0
  decreases sections.size

  claim packed(sections) == sections[0].packed() + packed(sections[1..])

  if sections.size > 1 { packed_from_front(sections[..sections.size - 1]) }
}
