// What's agreed with a customer. It has the price, so it's as private as a quote's details.
import json { Json }
import ./details { Price }
import ./terms { Terms }

pub data Deal { terms: Terms, price: Price? }

pub Deal is Json
