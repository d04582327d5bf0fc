// Small lists for drawn tests, and their shortlists, worked out pair by pair.
import ./shop { header }

// There are few values, so that ties and wins are common.
pub type Small = Int where 0 <= it <= 2
pub data Model { name: Small, price: Small, weight: Small, space: Small, waterproofing: Small }

pub fn Model.row(self) -> Text { "{@name},{@price},{@weight},{@space},{@waterproofing}\n" }

pub fn Model.beats(self, other: Model) -> Bool {
  edges = [
    other.price - @price,
    other.weight - @weight,
    @space - other.space,
    @waterproofing - other.waterproofing,
  ]

  edges.all(edge => edge >= 0) and edges.any(edge => edge > 0)
}

pub fn plain_shortlist(models: [Model]) -> List<Model> {
  models
    .filter(model => not models.any(rival => rival.beats(model)))
    .sorted_by(model => (model.price, model.weight, -model.space, model.name))
}

pub fn as_csv(models: [Model]) -> Text { header + models.map(model => model.row()).join("") }
