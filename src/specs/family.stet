// Which places belong to a person.
part of family

pub spec fn Person.has_place(self, place: Handle) -> Bool {
  @born_in == place or @lived_in.has(place) or any _, event in @events { event.country == place }
}
