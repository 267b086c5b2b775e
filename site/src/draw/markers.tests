import ../rules/animal { Animal, Motion }
import ../rules/samples { salp }

test "an animal's tag has its number, its worth and its traits" {
  last = Specimen {
    id: 99_999,
    animal: Animal { traits: salp, motion: Motion { position: Vector {} } },
  }

  expect describe(last) == ("salp no. 100,000: −4", "size 24 · glow 10 · richness 5")
}
