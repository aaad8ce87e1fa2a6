// An invented workshop, so that the page has a book to show before anything has been entered.
import ./rules/anthology { Anthology }
import ./rules/story { Mood, Narrator, Story, Votes, Words }

const submissions: List<(Text, Text, Words, Votes, Narrator, Mood)> = [
  ("El último subte", "Inés Barreiro", 1950, 11, :first, :uncanny),
  ("Manual para perder llaves", "Inés Barreiro", 900, 6, :second, :comic),
  ("Sudestada", "Tomás Quiroga", 2600, 10, :third, :tense),
  ("Los perros de Barracas", "Tomás Quiroga", 3100, 5, :chorus, :bleak),
  ("Ñoquis del 29", "Lucía Ferraro", 1450, 9, :first, :comic),
  ("La casa de mi abuela", "Lucía Ferraro", 2300, 4, :first, :wistful),
  ("Instrucciones para un velorio", "Lucía Ferraro", 1100, 3, :second, :comic),
  ("Jacarandá", "Amparo Ledesma", 1500, 12, :third, :tender),
  ("Nadie baja en Pasco Sur", "Amparo Ledesma", 2050, 7, :chorus, :uncanny),
  ("Turno noche", "Bruno Szwarc", 2150, 6, :first, :bleak),
  ("El ascensorista", "Bruno Szwarc", 3400, 8, :third, :wistful),
  ("Reunión de consorcio", "Celeste Okada", 1300, 8, :chorus, :comic),
  ("Tintorería Tokio", "Celeste Okada", 1550, 9, :first, :wistful),
  ("Un bandoneón prestado", "Osvaldo Pereyra", 1800, 2, :third, :wistful),
  ("Lo que trajo el río", "Malena Ibáñez", 1600, 7, :third, :uncanny),
  ("Corte de luz", "Malena Ibáñez", 950, 6, :second, :tense),
  ("Penal sobre la hora", "Facundo Roldán", 1250, 5, :first, :tense),
  ("Chacarita, martes", "Facundo Roldán", 2750, 4, :third, :bleak),
  ("Dos medialunas", "Noemí Haddad", 850, 7, :second, :tender),
  ("Cartas desde Once", "Noemí Haddad", 2900, 6, :first, :tender),
]

pub fn anthology() -> Anthology {
  var made = Anthology()
  made.title = "La otra vereda"
  made.workshop = "Taller de los Jueves"
  for (title, author, words, votes, narrator, mood) in submissions {
    made.add(Story { id: 0, title, author, words, votes, narrator, mood })
  }

  made.open_with(1)
  made
}
