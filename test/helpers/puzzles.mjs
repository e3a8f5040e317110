// The puzzles that several scripts play. site/src/helpers/puzzles.tests has their songs.
// `route` is the true order of the whales after the Elder.
export const lagoon_13 = { link: "/?sea=lagoon&song=13", route: ["Ember", "Alba", "Coral"] }

export const ice_13 = {
  link: "/?sea=ice&song=13",
  route: ["Brine", "Drift", "Fathom", "Alba", "Ember", "Coral"],
}

export const ice_77 = {
  link: "/?sea=ice&song=77",
  route: ["Gale", "Alba", "Fathom", "Ember", "Brine", "Coral"],
}
