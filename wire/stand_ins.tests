// Tests which arrays have a stand-in, and that the others stop the build.
import ../internal_helpers { complaint }

type Name = Text where 1 <= it.size <= 16
type Code = distinct Text where it.size == 3

type Tenth = u8 where it % 10 == 9

data Route { stops: [Code; 2] }

test "an array that needs a stand-in is refused if there's none" {
  expect complaint<Route>().starts_with("Route.stops is an array that needs a stand-in")
  expect complaint<[Code; 1]>().ends_with("Use a tuple, which has the same bytes.")
  expect complaint<[(Tenth, Name); 2]>().contains("Use a tuple")
  expect complaint<[Tenth; 0]>().contains("Use a tuple")
  expect complaint<(Code, Code)>() == "none" and complaint<[Tenth; 2]>() == "none"
}

data ByAnd { port: u16, name: Name } where port >= 1024 and name.size <= 8
data ByComma { port: u16, name: Name } where port >= 1024, name.size <= 8

test "a stand-in only follows a bound that's a condition of its own" {
  expect complaint<[ByAnd; 2]>().contains("Use a tuple") and complaint<[ByComma; 2]>() == "none"
}

type Page = Box<[u8; 4096]>
type Scan = image(Page) | coded(Code)
type Inline = image([u8; 4096]) | coded(Code)
type Pages = List<Page> where it.size <= 2
type Book = Pages where not it.is_empty()
type Shelf = book(Book) | coded(Code)

data Album { pages: Pages } where pages.size >= 1
data Folder { id: u8, pages: Pages } where id == 7 or not pages.is_empty()

test "an array is refused if its only stand-in is far larger than its items need be" {
  expect complaint<[Scan; 2]>().ends_with("Use a tuple, which has the same bytes.")
  expect complaint<[[Shelf; 1]; 2]>().contains("Use a tuple")
  expect complaint<[Folder; 2]>().contains("Use a tuple")
  expect complaint<(u8, [Page; 0])>().contains("is an array of no items")
}

test "but not if every item is as large" {
  expect complaint<[(Page, Name); 2]>() == "none" and complaint<[Inline; 2]>() == "none"
  expect complaint<[Book; 2]>() == "none" and complaint<[[Album; 9]; 2]>() == "none"
}
