import codec

expect line("4b/desk 1/Zoë's \"sums\".ink", :cut_short)
  == "4b/desk 1/Zoë's \"sums\".ink: cut short\n"

expect line("a\nb.ink: whole\r\t", :failed) == `a\x0ab.ink: whole\x0d\x09: failed` + "\n"
expect shown(`a\x0a`) == `a\\x0a`

expect shown(system.decode_file_name(['a', 0xff, 0x1b, 0xe2, 0x80, 0xa8]))
  == `a\xff\x1b\xe2\x80\xa8`

expect totals([]) == "whole 0, cut short 0, damaged 0, failed 0, skipped 0\n"

expect totals([:skipped, :whole, :failed, :whole, :skipped, :whole])
  == "whole 3, cut short 0, damaged 0, failed 1, skipped 2\n"

fn unescaped(text: [u8]) -> List<u8> {
  var bytes = List<u8>(), at = 0
  while at < text.size {
    if text[at..].starts_with(`\x`) {
      bytes.extend(codec.from_hex(text[at + 2..at + 4]) else panic("it's not an escape"))
      at += 4
    } else {
      bytes.push(text[at])
      at += if text[at..].starts_with(`\\`) { 2 } else { 1 }
    }
  }

  bytes
}

test "any name is safe to print, and can be told from how it's shown" (
  bytes: List<u8>,
  text: Text,
) {
  name = bytes + text.bytes
  printed = shown(system.decode_file_name(name))
  expect unescaped(printed) == name
  expect not printed.char_list().any(char => char.is_unsafe_to_print())
}
