// The title, and a line about how the day is going.
import ./day { Day, mile }

const yards_a_mile = 1760

pub fn news_of(today: Day) -> Text {
  match today.phase {
    :crossing => "{yards(today.in_van)} to the island"
    :baking => "Here comes the sun."
    :admiring => "A mile of bread, and no hurry."
    :feasting => "The gulls are clearing the road."
    :homeward => "The road is clear for tomorrow."
  }
}

fn yards(length: day.Length) -> Text {
  (length * yards_a_mile).ceil_div(mile).with_noun("yard", "yards")
}

pub view Headline(news: Str) {
  <header>
    <h1>"High Tide of Dough"</h1>
    <p>{news}</p>
  </header>
}
