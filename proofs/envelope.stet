// The lemma behind proved.stet's claim about a changed byte.

part of envelope

internal proof fn shows_change(whole: [u8], changed: [u8], at: Int) {
  require is_whole(whole), 0 <= at < whole.size, changed.size == whole.size
  require changed == whole.with_item_at(at, changed[at]), changed[at] != whole[at]
  claim not is_whole(changed)

  if at >= header_size {
    crc.crc64_shows_change(0, whole[header_size..], at - header_size, changed[at])
  }
}
