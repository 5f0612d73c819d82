.desk { grid-area: desk }
