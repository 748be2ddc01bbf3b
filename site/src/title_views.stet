// Every title and saved wording is shown through this file, since an old one may show nothing.
import ../../share/invisible { looks_blank }

// For where markup can't go, such as a label or the tab's title.
pub fn or_no_title(title: Str) -> Text {
  if looks_blank(title) { "(no title)" } else { title }
}

// For a sentence that names a title.
pub fn in_quotes(title: Str) -> Text { "“{or_no_title(title)}”" }

pub view TitleText(title: Str) { {or_no_title(title)} }

// `page` is which page of its replies to open.
pub view ThreadLink(id: Int, title: Str, page: Int? = none, ...a) {
  <a href={if page is some(number) { "/threads/{id}?page={number}" } else { "/threads/{id}" }} ...>
    <TitleText title={title}/>
  </a>
}
