// "Page 1 of 2", with links to the pages on either side. It draws nothing for a single page.

pub view PageLinks(
  number: Int,
  page_count: Int,
  address_of: fn(Int) -> Href,
  label: Str,
  previous: Str,
  next: Str,
) {
  if page_count > 1 {
    <nav class="row" aria-label={label}>
      <span class="muted">"Page {number} of {page_count}"</span>
      if number > 1 { <a href={address_of(number - 1)}>{previous}</a> }
      if number < page_count { <a href={address_of(number + 1)}>{next}</a> }
    </nav>
  }
}
