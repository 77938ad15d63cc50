import ./views/floor { Floor }

view Page() {
  <main><Floor/></main>
}
