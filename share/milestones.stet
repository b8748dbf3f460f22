// The three moments in a crop's life that tasks are tied to.

// The noun completes "10 days after …".
pub table Milestone | label: Str | noun: Str {
  sown              | "Sown"     | "sowing"
  sprouted          | "Sprouted" | "sprouting"
  flowered          | "Flowered" | "flowering"
}
