// Gives back a shelter's id from its *serial*, which is a number that sorts as the id does.
import printf
import ./listing { Listing }
import ./numbering { Numbering }
import ./printer { Printer }

const needs_quotes = ascii_set(",\"\r\n")
const printable = ascii_set_where(c => c is ' '..='~')

// A numbered id's serial is its number.
pub type Ids = numbered(Numbering) | listed(SortedIds)

// An item for each serial from `first` on, whether or not a shelter has it.
pub data BySerial<T> { first: Size, items: List<T> }

pub inline fn BySerial.at<T>(self, serial: Size) -> edit T { @items[serial - @first] }

// CSV needs quotes around some ids, and a terminal mustn't be sent control characters.
pub type Destination = csv | terminal

pub fn Ids.print(self, serial: Size, destination: Destination, edit out: Printer) {
  match self {
    :numbered(numbering) => out.add(numbering.id(serial))
    :listed(sorted) => print_escaped(sorted.get(serial), destination, edit out)
  }
}

fn print_escaped(id: [u8], destination: Destination, edit out: Printer) {
  match destination {
    :csv if id.find_in(needs_quotes) is not none =>
      out.add(concat(["\"", id.replace("\"", "\"\""), "\""]))
    :terminal if id.skip(0, printable) < id.size =>
      out.add(printf.replace_control_chars(id.utf8_lossy()))
    else => out.add(id)
  }
}

// The serials count from 0 through the sorted shards, and shard k begins with firsts[k].
pub type SortedIds { shards: List<Listing>, pub readonly firsts: List<Int> }

pub fn SortedIds.of(take shards: List<Listing>) -> SortedIds {
  var firsts: List<Int> = [0]
  for k, shard in shards { firsts.push(firsts[k] + shard.count()) }
  SortedIds { shards, firsts }
}

fn SortedIds.get(self, serial: Int) -> [u8] {
  shard = @firsts.partition_point(first => first <= serial) - 1
  @shards[shard].id(serial - @firsts[shard])
}
