// The file of records on a device's simulated disk. A power cut keeps what was flushed, and tears
// the rest at any byte.
import bytes
import ./records { Record }

pub data PowerCut {}

pub type Journal {
  contents: List<u8> = [],
  pub readonly flushed_bytes: Size = 0,
  is_failing: Bool = false,
} where flushed_bytes <= contents.size

pub fn Journal.new() -> Journal { Journal {} }

pub fn Journal.append(edit self, record: Record) {
  claim (old @contents).is_prefix_of(@contents) and @flushed_bytes == old @flushed_bytes
  claim bytes.spells(@contents[old @contents.size..], record)

  @contents.append(bytes.encode(record))
}

pub fn Journal.flush(edit self) {
  claim @contents == old @contents
  claim @flushed_bytes == if succeeds { @contents.size } else { old @flushed_bytes }

  if @is_failing { fail PowerCut {} }
  @flushed_bytes = @contents.size
}

// Returns the whole records from `start` on, and drops a torn one from the end so that more can be
// added. A record has to begin at that byte, unless it's the end.
pub fn Journal.recover(edit self, start: Size = 0) -> List<Record> {
  require start <= @flushed_bytes

  var records = List<Record>(), at: Int = start, whole_bytes: Int = start
  while bytes.try_decode_at<Record>(@contents, edit at) is some(record) {
    records.push(record)
    whole_bytes = at
  }

  @flushed_bytes = whole_bytes
  @contents.truncate(whole_bytes)
  records
}

pub fn Journal.unflushed_bytes(self) -> Size { @contents.size - @flushed_bytes }

// Has the power start to go, so that no flush finishes before `cut_power`.
pub fn Journal.start_failing(edit self) { @is_failing = true }

pub fn Journal.cut_power(edit self, surviving_bytes: Size) {
  require surviving_bytes <= @unflushed_bytes()
  claim (old @contents)[..old @flushed_bytes].is_prefix_of(@contents[..@flushed_bytes])

  @contents.truncate(@flushed_bytes + surviving_bytes)
  @flushed_bytes = @contents.size
  @is_failing = false
}
