/* It's a little wider than a fingertip, since a second tap never lands on quite the same pixel. */
.shield { position: fixed; z-index: 10; width: 64px; height: 64px; translate: -50% -50%; touch-action: manipulation }
