import ./levels
import ./stage { Stage }

view Page() {
  <main><Stage game={levels.all[0].start()}/></main>
}
