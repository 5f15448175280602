# Graves in Order of Fashion

Orders excavated graves so that each artifact style keeps to one unbroken stretch.
