.scene { --sky: #cde8f2; --glass: #cfe9f5; display: block; width: 100%; user-select: none; }
.evening { --sky: #f7bf9b; --glass: #ffd766; }
.evening .lot { pointer-events: none; }
.lot { cursor: pointer; }
.house { animation: build 600ms cubic-bezier(0.3, 1.5, 0.6, 1); transition: scale 150ms; }
.house:hover { scale: 1.04; }
.arriving { animation: arrive 2.5s ease-out; }

@keyframes build {
  from { scale: 0.8 0; }
}

@keyframes arrive {
  from { translate: -70px 0; opacity: 0; }
}
