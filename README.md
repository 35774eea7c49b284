# Ramadan Office Hours Wizard
A full-screen terminal program that plans an office's Ramadan hours before the month's dates are announced.
