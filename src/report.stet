// Puts what a pilot can know into words.
import ./chart { Chart }
import ./land { Land }

pub fn map(land: Land) -> Text {
  var picture = Chart(land)
  picture.mark_places(land)
  "{picture.render([])}\n{place_names(land)}"
}

fn place_names(land: Land) -> Text {
  landmarks = land.landmarks.map(landmark => landmark.name).join(" ")
  names = land.fields.map(field => field.name)
  fields = names.chunks(10).map(row => row.join(" ")).join("\n           ")
  "Landmarks: {landmarks}\nFields:    {fields}"
}
