hourly  Regular 20
package Promo   50 3h
package Night   80 8h 22:00-06:00
