<svg xmlns="http://www.w3.org/2000/svg" viewBox="0 0 4 4">
  <path fill="#f3ead6" d="M0 0h4v4H0z"/>
  <path fill="#2f4185" d="M0 0h2v1h1v1h1v2H3V3H2V2H1V1H0zM0 3h1v1H0z"/>
</svg>
