# What the Discount Really Cost

Shows a translator whether the matches that an agency discounted really took less effort.
