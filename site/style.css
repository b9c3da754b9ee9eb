@import "stet/look";
@import "./styles/dog.css";

@palette { color: #1f4d3f; gray: warm }
