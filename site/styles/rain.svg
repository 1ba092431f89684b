<svg xmlns="http://www.w3.org/2000/svg" width="90" height="120">
  <path d="M14 4l-5 20M52 30l-6 24M82 8l-4 16M28 66l-5 20M72 84l-6 24" stroke="#fff" stroke-opacity=".7" stroke-width="1.3"/>
</svg>
