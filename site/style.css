@import "stet/look";
@import "./styles/building.css";
@import "./styles/dog.css";
@import "./styles/standard.css";
@import "./styles/lobby.css";
@import "./styles/elevator.css";
@import "./styles/landing.css";
@import "./styles/hall.css";
@import "./styles/ring.css";
@import "./styles/vet.css";
@import "./styles/onward.css";
@import "./styles/amending.css";
@import "./styles/outcrossing.css";
@import "./styles/news.css";
@import "./styles/records.css";
@import "./styles/gallery.css";
@import "./styles/contrast.css";

@palette { color: #1f5443; gray: warm }
