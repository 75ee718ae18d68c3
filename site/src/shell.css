/* The bar is one line high, so a long name is cut short here. Account settings has all of it. */
.name { max-width: 12rem; overflow: hidden; text-overflow: ellipsis }
