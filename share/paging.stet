// Cutting a list into numbered pages. The sizes are in share/ since they also limit what the page
// may send back.

pub const replies_per_page = 50
pub const updates_per_page = 20

// Pages are numbered from 1, and an empty list has one.
pub data Page<T> { items: List<T>, number: Int, page_count: Int }

// `wanted` comes from an address, and the list may have shrunk since, so this gives the nearest
// page there is.
pub fn nearest<T: Copy>(all: [T], page_size: Int, wanted: Int) -> Page<T> {
  page_count = max(1, all.size.ceil_div(page_size))
  number = wanted.clamp(1, page_count)
  items = all[(number - 1) * page_size..min(number * page_size, all.size)]
  Page { items, number, page_count }
}

expect nearest([7, 8, 9], 2, -1) == Page { items: [7, 8], number: 1, page_count: 2 }
expect nearest([7, 8, 9], 2, 99) == Page { items: [9], number: 2, page_count: 2 }
expect nearest([7, 8], 2, 2) == Page { items: [7, 8], number: 1, page_count: 1 }
expect nearest(List<Int>(), 2, 2) == Page { items: [], number: 1, page_count: 1 }
