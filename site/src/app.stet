import ./views/board { Board }

view Page() {
  <main style.height="100dvh"><Board/></main>
}
