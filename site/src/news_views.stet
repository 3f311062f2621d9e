// What's waiting for the user, and what has happened lately.
import icons { Icon }
import widgets/relative_time { RelativeTime }
import ../../src/news { Errand, Happening, NewsItem }

pub view Errands(user_id: Text, errands: List<Errand>) {
  if errands.is_empty() { return }
  <ul class="errands" aria-label="Waiting for you">
    for i, errand in errands key i {
      <li>
        match errand {
          :acknowledge(year, review_id) => <a href="/reviews/{user_id}/{review_id}">
            <Icon name={icons.book_open}/>"Read and acknowledge your {year} review"
          </a>
          :sign(year, employee_id, name) => <a href="/notebooks/{employee_id}/{year}?tab=review">
            <Icon name={icons.signature}/>"Review {name}'s {year}"
          </a>
        }
      </li>
    }
  </ul>
}

pub view News(items: List<NewsItem>) {
  if items.is_empty() { return }
  <section>
    <h2>"Lately"</h2>
    <ul class="list news">
      for item in items key item.id {
        <li>
          <div>
            <a href={link_to(item)}>"{item.who} {describe(item.what)}"</a>
            <small>{item.words}</small>
          </div>
          <RelativeTime class="muted" at={item.at}/>
        </li>
      }
    </ul>
  </section>
}

table describe(what: Happening) -> Str {
  :noted        => "wrote a note"
  :edited       => "edited a note"
  :withdrew     => "withdrew a note"
  :responded    => "responded to a note"
  :signed       => "signed your review"
  :acknowledged => "acknowledged their review"
}

fn link_to(item: NewsItem) -> Href {
  if item.what is :signed | :acknowledged { return "/reviews/{item.employee_id}/{item.id}" }
  "/notebooks/{item.employee_id}/{item.year}#note-{item.id}"
}
