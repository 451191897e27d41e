// Tests that an array allocates about what its own items do, whichever value first fills it.
import bufring { Wire, encode }
import ./helpers { measure }

type Line = Text where it.size <= 5000
type Page = Box<[u8; 20_000]>
type Code = Text where it.size == 3
type Pages = List<Page> where it.size <= 2
type Eight<T> = List<T> where it.size <= 8

// Its Box is large, even when its bytes are few.
type Op = nop | write([u8; 20_000])
type Task = op(Box<Op>) | count(u32)

type Cell = image(Page) | label(Line)
type Label = Cell where it is not :image(_)
type Step = op(Box<Op>) | shared(Frozen<[u8; 20_000]>) | coded(Page, Code) | label(Line)
type Fork<T> = both(Box<T>, Box<T>) | leaf(Line)
type Deep<T> = Fork<Fork<Fork<Fork<T>>>>

data Tile { id: u8, name: Line, page: Page?, pages: Pages } where id != 0

// Reads arrays of eight items, with the large one in no place, in any one or in all. Each has to
// allocate about what a list of the same items does.
fn expect_cost_of_list<T: Wire + Copy + Equal>(small: T, large: T) {
  for place in -1..=8 {
    var array = [small; 8]
    for at, edit item in array {
      if place == at or place == 8 { item = large }
    }

    list: Eight<T> = copy array[..]
    (_, for_list) = measure(list, encode(list), 4096)
    (record, for_array) = measure(array, encode(array), 4096)
    expect record == array and for_array <= 3 * for_list + 8 * 512
  }
}

test "an array costs about what its own items do, wherever a large one stands" {
  page: Page = Box.of([7; 20_000])
  expect_cost_of_list<Page?>(none, page)
  expect_cost_of_list<(u8, [Page?; 2])>((1, [none, none]), (1, [none, page]))
  expect_cost_of_list<Task>(:count(1), :op(Box.of(Op.nop)))
}

test "and whatever its items might have held" {
  page: Page = Box.of([7; 20_000])
  tile = Tile { id: 1, name: "a", page: none, pages: [] }
  expect_cost_of_list<Cell>(:label("a"), :image(page))
  expect_cost_of_list<[Cell; 1]>([:label("a")], [:image(page)])
  expect_cost_of_list<Label>(:label("a"), :label("b"))
  expect_cost_of_list<Step>(:label("a"), :coded(page, "abc"))
  expect_cost_of_list<Tile>(tile, Tile { ..tile, page, pages: [page] })
  expect_cost_of_list<Deep<Deep<u8>>>(:leaf("a"), :leaf("b"))
}
