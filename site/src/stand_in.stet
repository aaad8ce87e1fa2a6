// The page knows a story's length but not its words, so this text takes their place.

const text: List<Text> = [
  "Estas palabras no son del cuento: le guardan el lugar, como quien deja un saco sobre la silla de un bar y sale un momento a la vereda. Ocupan lo mismo que ocuparán las verdaderas, y se irán sin hacer ruido cuando lleguen las pruebas de imprenta.",
  "Los jueves, a eso de las siete, alguien sube la escalera con un paquete de facturas y tres hojas dobladas en el bolsillo. Lee de pie, demasiado rápido. Los demás escuchan mirando el mate, y después discuten media hora por una coma.",
  "—¿Y si no entra? —preguntó una vez la más joven.",
  "El imprentero tiene el taller en Barracas y no cree en las metáforas. Cree en el pliego, que se dobla una vez, y otra, y otra más, y que no admite una página de sobra ni una de menos. Lo demás, dice, es literatura.",
  "Afuera pasa un colectivo vacío con todas las luces encendidas. Ha empezado a llover sobre los plátanos, despacio, como si también la lluvia estuviera corrigiendo un borrador y no se decidiera por ningún final.",
  "—Se achica la letra, pero el cuento no se corta.",
  "La editora extiende los originales sobre la mesa de la cocina y los cambia de lugar igual que en un solitario. Después de un velorio conviene una fiesta; después de un fantasma, alguien que ponga la pava. Nadie puede quedar afuera, y eso lo sabe desde antes de empezar.",
  "Habrá una presentación con vino tibio y sillas prestadas. Cada cual buscará primero su nombre en el índice, con disimulo, y recién entonces, ya tranquilo, empezará a leer a los otros.",
  "Con los años el libro aparecerá en una mesa de saldos de la avenida Corrientes, con una dedicatoria ilegible y un boleto adentro. Alguien lo abrirá por la mitad para esperar que escampe, y se le hará de noche.",
  "Por ahora hay solamente esto: una caja de texto, unos márgenes, un número al pie. Es poco, pero alcanza para imaginar el peso del ejemplar en la mano y el ruido que hará la hoja al darse vuelta.",
  "El más viejo del grupo sostiene que todo cuento mejora si se le quita el primer párrafo. La más nueva contesta que entonces habría que quitarlo de nuevo, y así hasta el final. Nadie ha podido refutarla, y por las dudas ninguno tacha nada hasta el jueves siguiente.",
  "Cuando se apaga la última lámpara quedan las tazas, las migas y una birome sin dueño. Los personajes, que han oído todo lo que se dijo de ellos, bajan la escalera en puntas de pie y se pierden para el lado del río.",
  "Todavía falta elegir el color de la tapa, pedir dos presupuestos y convencer a un primo de que lleve las cajas en la camioneta. Falta, sobre todo, que alguien se anime a decir que ya está, que no se toca más, y que el punto final sea de veras el último.",
]

// There's enough to fill the largest page in the smallest type. Each page begins somewhere else in
// it.
pub fn paragraphs(page_number: Int) -> List<Text> {
  List.filled_by(18, at => text[(page_number * 7 + at) % text.size])
}
