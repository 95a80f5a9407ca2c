// How the book's pages fall into spreads and signatures.
//
// Page 1 is a right-hand page, as in any bound book. So spread n is pages 2n and 2n + 1, spread 0
// has only page 1, and the spread at the end of a signature usually runs over into the next.

pub type PageBudget = Int where 0 <= it <= 1_000
pub type SignatureSize = Int where 1 <= it <= 64

// A new book has no pages until an adviser gives it a budget.
pub data Binding { page_budget: PageBudget = 0, signature_size: SignatureSize = 16 }
  where page_budget % signature_size == 0

// The rules and the code both call these, so only their own claims would notice a mistake in them.
pub fn Binding.has_page(self, page: Int) -> Bool {
  claim result == (page > 0 and page <= @page_budget)

  1 <= page <= @page_budget
}

pub fn Binding.has_spread(self, spread: Int) -> Bool {
  claim result == (1 <= 2 * spread <= @page_budget or 1 <= 2 * spread + 1 <= @page_budget)

  @page_budget > 0 and 0 <= spread <= @page_budget / 2
}

pub fn Binding.pages_of_spread(self, spread: Int) -> List<Int> {
  require @has_spread(spread)
  claim every page: Int { result.has(page) == (@has_page(page) and page / 2 == spread) }

  [2 * spread, 2 * spread + 1].filter(page => @has_page(page))
}

pub fn Binding.signature_count(self) -> Int { @page_budget / @signature_size }

// Signatures are numbered from 1.
pub fn Binding.has_signature(self, signature: Int) -> Bool {
  claim result == (signature >= 1 and signature * @signature_size <= @page_budget)

  1 <= signature <= @signature_count()
}

pub spec fn Binding.is_in_signature(self, page: Int, signature: Int) -> Bool {
  (signature - 1) * @signature_size < page <= signature * @signature_size
}

pub fn Binding.pages_of_signature(self, signature: Int) -> List<Int> {
  require @has_signature(signature)
  claim every page: Int { result.has(page) == @is_in_signature(page, signature) }
  claim result.all_distinct(page => page)

  var pages = List<Int>()
  first = (signature - 1) * @signature_size + 1
  for page in first..first + @signature_size { pages.push(page) }

  pages
}

pub fn Binding.signature_of(self, page: Int) -> Int {
  require @has_page(page)
  claim @has_signature(result) and @is_in_signature(page, result)

  (page - 1) / @signature_size + 1
}

// The signatures print each page of the budget once, and nothing else.
pub proof fn signatures_divide_the_book(binding: Binding, page: Int, signature: Int) {
  claim (binding.has_signature(signature) and binding.is_in_signature(page, signature))
    == (binding.has_page(page) and binding.signature_of(page) == signature)
}

// A spread that straddles two signatures has both.
pub fn Binding.signatures_of_spread(self, spread: Int) -> List<Int> {
  var signatures = @pages_of_spread(spread).map(page => @signature_of(page))
  signatures.dedup()
  signatures
}

test "the first and last pages stand alone, and the middle spread straddles two signatures" {
  binding = Binding { page_budget: 8, signature_size: 4 }
  spreads = [0, 1, 2, 3, 4]
  expect spreads.map(n => binding.pages_of_spread(n)) == [[1], [2, 3], [4, 5], [6, 7], [8]]
  expect spreads.map(n => binding.signatures_of_spread(n)) == [[1], [1], [1, 2], [2], [2]]
  expect binding.pages_of_signature(2) == [5, 6, 7, 8]
  expect not binding.has_spread(each(-1, 5))
}
