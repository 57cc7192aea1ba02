// One author's records, oldest first. They're kept in pages that copies
// share, so that a copy of a long history costs little.
import ./records { Record }

const page_size = 32

// A record with the depth of its rank, so that that's only added up once.
type Entry { record: Frozen<Record>, depth: Int }
  claim @depth == @record.seen.total()

type Page = Frozen<List<Entry>>

pub type Chain {
  full_pages: Frozen<List<Page>> = Frozen.of([]),
  last_page: Page = Frozen.of([]),
  // Every greeting asks for each chain's size, which would be slow to read from the pages.
  count: Size = 0,
}
  claim @count == @full_pages.value.size * page_size + @last_page.value.size
  claim every page in @full_pages.value { page.value.size == page_size }
  claim @last_page.value.size < page_size

pub fn Chain.new() -> Chain {
  claim result.size() == 0

  Chain {}
}

pub fn Chain.size(self) -> Size { @count }

fn Chain.entry(self, index: Size) -> read Entry {
  page = index / page_size
  if page == @full_pages.value.size { return @last_page.value[index % page_size] }
  @full_pages.value[page].value[index % page_size]
}

pub fn Chain.record(self, index: Size) -> read Frozen<Record> {
  require index < @size()
  claim never panics

  @entry(index).record
}

pub fn Chain.depth(self, index: Size) -> Int {
  claim result == @record(index).seen.total()

  @entry(index).depth
}

pub fn Chain.push(edit self, record: Frozen<Record>) {
  claim @size() == (old self).size() + 1 and @record((old self).size()) == record
  claim every index in 0..(old self).size() { @record(index) == (old self).record(index) }

  @count += 1
  @last_page.edit_value(page => page.push(Entry { record, depth: record.rank().depth }))
  if @last_page.value.size == page_size {
    full_page = replace(edit @last_page, Frozen.of([]))
    @full_pages.edit_value(pages => pages.push(full_page))
  }
}
