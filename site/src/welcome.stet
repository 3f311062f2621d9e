// What a visitor sees: the idea in one example, beside the form to sign in.
import time { Date }
import ../../share/assessment { Assessment, Evidence, assess }
import ../../share/marks { Mark, Observation }
import ./comparison { Comparison }
import ./figure_views { QuarterStrip }
import ./layout { app_name }
import ./sign_in { SignInForm }

pub view Welcome() {
  live example = example_year()

  <main class="welcome">
    <hgroup>
      <h1>{app_name}</h1>
      <p>
        "Keep short, dated notes all year. At review time every quarter counts the same, and you can both see when a verdict rests on the last few weeks."
      </p>
    </hgroup>
    <SignInForm/>
    <figure class="card stack">
      <figcaption class="muted">
        "For example, an ordinary year with a dazzling December:"
      </figcaption>
      <QuarterStrip assessed={@example}/>
      <Comparison assessed={@example} rating={5} rating_label="Proposed rating"/>
    </figure>
  </main>
}

const example_marks: List<(time.Month, Mark)> = [
  (1, 3), (3, 2), (4, 3), (6, 3), (10, 3), (12, 5), (12, 4), (12, 5), (12, 5),
]

fn example_year() -> Assessment {
  evidence = example_marks.map(((month, mark)) => {
    date = Date { year: 2026, month, day: 1 }
    Evidence {
      observation: Observation { date, quality: :reliability, mark, text: "An example" },
      marked_on: date,
    }
  })

  assess(evidence, 2026, Date { year: 2027, month: 1, day: 1 })
}
