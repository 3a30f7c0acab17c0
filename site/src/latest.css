.latest { padding-block: .25rem }
.latest a { color: inherit; font-weight: 600; text-decoration: none }
.latest a:hover { text-decoration: underline }
.latest p { margin: .15rem 0 0; overflow-wrap: anywhere }
