expect neglect([:twig]) == "Twig felt the most neglected."
expect neglect([:gobble, :doze]) == "Gobble and Doze felt equally neglected."
expect neglect([:gobble, :twig, :doze]) == "All three felt equally neglected."
