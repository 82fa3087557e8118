// The addresses within a workshop. Each has to fit the `at` of its screen.

// The screens that a workshop's header links to.
pub table Screen | label: Str {
  floor          | "Floor"
  line           | "Drying line"
  standings      | "Standings"
  logbook        | "Logbook"
}

pub fn screen(workshop_id: Str, which: Screen) -> Href {
  if which == :floor { floor(workshop_id) } else { "{floor(workshop_id)}/{which.name}" }
}

pub fn floor(workshop_id: Str) -> Href { "/workshops/{workshop_id}" }

pub fn vat_on_floor(workshop_id: Str, vat_id: Str) -> Href { "{floor(workshop_id)}#vat-{vat_id}" }

pub fn bench(workshop_id: Str, cloth_id: Str) -> Href { "{floor(workshop_id)}/cloths/{cloth_id}" }

pub fn dip_on_bench(workshop_id: Str, cloth_id: Str) -> Href {
  "{bench(workshop_id, cloth_id)}#dip"
}

pub fn older_entries(workshop_id: Str, before: Str) -> Href {
  "{screen(workshop_id, :logbook)}?before={before}"
}
