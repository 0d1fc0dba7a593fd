import messages
import ../rules/helpers { book_of, pais, syrah, tank, vat }
import ../rules/history { History }
import ../rules/origin { Fruit }

with Intl = messages.English {}

test "a label of two grapes has a least and a most, and the tank's room limits what's suggested" {
  wines = History.of(book_of([(:pressing(syrah, tank), 900), (:pressing(pais, vat), 800)])).wines()
  claims: List<Claim> = [
    Claim { fruit: Fruit { facet: :grape, names: ["Syrah"] }, minimum: 60 },
    Claim { fruit: Fruit { facet: :grape, names: ["País"] }, minimum: 20 },
  ]
  trial = Trial { base: wines[0], other: wines[1], label: Label { id: 1, name: "Both", claims } }
  expect describe(trial.allowed(), :english) == "From 225 L to 600 L"
  expect trial.reason().starts_with("Tank falls short on País")
  expect trial.reason().ends_with("the blend falls short on Syrah.")
  expect trial.suggestion() == 100
}

test describe {
  :between(0, max_volume), :english       => "Any amount"
  :between(0, 0), :english                => "Not a drop"
  :between(0, 0.001), :english            => "Up to 0.001 L"
  :between(333.334, max_volume), :english => "At least 333.334 L"
  :between(0.001, 99_999_999), :english   => "From 0.001 L to 99,999,999 L"
  :between(1.125, 2050), :chilean         => "From 1.1250 L to 2050 L"
  :no_amount, :english                    => "No amount works"
}
