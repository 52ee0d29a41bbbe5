// Invented wells to try the page on.
import ./project { Inflow, Project }

const production_rows: Str = embed "examples/production.txt"
const horizontal_rows: Str = embed "examples/horizontal.txt"
const muddled_rows: Str = embed "examples/muddled.txt"

pub table Example | title: Str {
  production      | "A production well with two stray readings"
  horizontal      | "A horizontal well in feet, with a real sharp bend"
  muddled         | "A survey with rows out of order"
}

pub fn is_example(text: Str) -> Bool { Example.all.any(example => example.project().text == text) }

pub fn Example.project(self) -> Project {
  match self {
    :production => Project {
      text: production_rows,
      inflows: [
        Inflow { distance: 1485, name: "Example fault" },
        Inflow { distance: 2042, name: "Example feed zone" },
      ],
    }
    :horizontal => Project {
      text: horizontal_rows,
      unit: :feet,
      inflows: [Inflow { distance: 8250, name: "Example fracture" }],
    }
    :muddled => Project { text: muddled_rows }
  }
}
