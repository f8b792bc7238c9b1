import ./photograph { Photograph }

view Page() {
  <main><Photograph/></main>
}
