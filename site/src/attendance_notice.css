p { max-width: none }
